test "wrapped lines are joined, and headings and items are paragraphs of their own" {
  expect read("# Jam #\nOne\ntwo\n## Method\n- boil\n  hard\n2. cool\n\n---\n> > said\n> she")
    == Prose { title: "Jam", paragraphs: ["One two", "Method", "boil hard", "cool", "said she"] }
  expect read("Jam\n===\n```sh\nboil\n```") == Prose { title: "Jam", paragraphs: ["boil"] }
}

test "a link leaves its label, and a picture or a footnote's mark leaves nothing" {
  expect read("Bees[^1] sting.").paragraphs == ["Bees sting."]
  expect read("See [the\nbees](/wiki/Bee_(insect)) and [wasps][1].\n\n[1]: /wasps").paragraphs
    == ["See the bees and wasps."]
  expect read("[![A hive](small.jpg)](large.jpg)").paragraphs.is_empty()
}

test "emphasis, tags, comments and templates are left out" {
  source = "*Un*til <b class=x>now</b><br>&amp; <!-- a\n\nb --> then " + `{% include x %}{{< y >}}`
  expect read(source).paragraphs == ["Until now & then"]
}

test "what only looks like markup is kept" {
  text = each(
    "x<y and so on",
    "3 < 4 > 2",
    "[sic] (really)",
    "a [b](c",
    "1984. What a year",
    "#1 fan",
    "<!-- é",
  )
  expect read(text).paragraphs == [text]
}

const pieces: [Str; 16] = [
  "[", "]", "(", ")", "!", "<", ">", "é", "a", " ", "\n", "#", "=", "-", "&", "<!--",
]

test "any jumble of markup gives paragraphs of one line each" (choices: List<u8>) {
  source = choices.map(choice => pieces[choice % 16]).join("")
  expect read(source).paragraphs
    .all(paragraph => not paragraph.is_blank() and not paragraph.has('\n'))
}
