import random
import ./elements
import ./generated { pick }
import ./markup { Grammar, like_picture_markup, picture_markup, words_in }

test "wrapped lines are joined, and headings and items are paragraphs of their own" {
  expect read("# Jam #\nOne\ntwo\n## Method\n- boil\n  hard\n2. cool\n\n---\n> > said\n> she")
    == Prose {
      title: "Jam",
      paragraphs: ["One\x0btwo", "Method", "boil\x0bhard", "cool", "said\x0bshe"],
    }

  expect read("Jam\n===\n```sh\nboil\n```") == Prose { title: "Jam", paragraphs: ["boil"] }
}

test "a link leaves its label, and a picture or a footnote's mark leaves nothing" {
  expect read("Bees[^1] sting.").paragraphs == ["Bees sting."]
  expect read("See [the\nbees](/wiki/Bee_(insect)) and [wasps][1].\n\n[1]: /wasps").paragraphs
    == ["See the\x0bbees and wasps."]
  expect read("[![A hive](small.jpg)](large.jpg)").paragraphs.is_empty()
}

test "emphasis, tags, comments and templates are left out" {
  source = "*Un*til <b class=x>now</b><br>&amp; <!-- a\n\nb --> then " + `{% include x %}{{< y >}}`
  expect read(source).paragraphs == ["Until now\x0b& then"]
}

test "what only looks like markup is kept" {
  text = each(
    "x<y and so on",
    "3 < 4 > 2",
    "[sic] (really)",
    "a [b](c",
    "1984. What a year",
    "#1 fan",
    "<!-- é",
    "[Mum]: Never keep bees here.",
    "if x<y, we stop, but if x>y we go",
    "[laughs](he never did)",
    "[sad][true]",
    "[^ a long aside]",
    "this&not that",
  )
  expect read(text).paragraphs == [text]
}

const pieces: [Str; 16] = [
  "[", "]", "(", ")", "!", "<", ">", "é", "a", " ", "\n", "#", "=", "-", "&", "<!--",
]

test "any jumble of markup gives paragraphs of one line each" (choices: List<u8>) {
  source = choices.map(choice => pieces[choice % 16]).join("")
  expect read(source).paragraphs
    .all(paragraph => not paragraph.is_blank() and not paragraph.has('\n'))
}

test "a number that starts a wrapped line isn't an item's" {
  expect read("I was\n12. It rained").paragraphs == ["I was\x0b12. It rained"]
  expect read("Do\n1. this\n\n   now\n2) that").paragraphs == ["Do", "this", "now", "that"]
}

test "the start of a comment or a template doesn't hide the story if it's quoted or left open" {
  opening = each("Type `<!--`", "```html\n<!--\n```", `Type \<!--`, "So <!--", `I drew {{ on it`)
  expect read("{opening}\n\nMy story\n\n<!-- more -->" + `{{< picture >}}`).paragraphs.last()
    == "My story"
}

test "a line that only starts like a fence is kept" {
  expect read("```ls``` lists them\n\n~~~ The end ~~~").paragraphs
    == ["ls lists them", "~~~ The end ~~~"]
}

test "a bracket that's escaped or in code is no part of a link" {
  expect words_in(read(each(`a \[b](c)`, "[a `b](c)`"))) == ["a", "b", "c"]
}

test "links are still read after a lone row of tildes" {
  expect read("One\n\n~~~\n\n[two](/no)").paragraphs == ["One", "two"]
}

const inline_markup: List<Str> = [
  "@",
  "@,\n@",
  "@  \n@",
  "*§*",
  "__§__",
  "~~@~~",
  "[@ @](/no_(no))",
  `[*@*](/no "no no")`,
  "[@](<no no>)",
  "[@ @][Named Link]",
  "[@][]",
  "@![no](no no.png)@",
  "[![no](no.png)](/no) @",
  "@![^no] @",
  "<https://no.example/no> @",
  "<b>§</b>",
  "@<BR/>@",
  `<a href="/no>no" x=no y>§</a>`,
  "@<img src='no' alt=\{no}>@",
  "@&nbsp;@ &#8212; &lt;@&gt;",
  "@ <!-- no\n\nno --> @",
  `@ {{< no >}}`,
  `{% no %} @`,
  "<script src=no>if (a<b) no()</script>@",
  "<style>no</style>@",
  "<SCRIPT>no()</SCRIPT><STYLE>no</STYLE>@",
  "@ https://no.example/no_no @",
  "[https://no.example/no](https://no.example/no) @",
  "[@ [@] @](/no)",
  "@![no [no] no](no.png)@",
  `[@](/no){:target="no"}`,
  `@ ![no](no.png){: .no width="300"} @`,
  `{/* no */} @`,
  "@<video src=no><source src=no>No, no.</video>@",
  "@<audio>no</audio>@",
  "@[caption id=no][![no](no.png)](/no)@[/caption]@",
  "@[caption id=no][](/no)@[/caption]@",
  "@<iframe src=no><a href=no>no</a></iframe>@",
]

// A reader sees all of the words in these.
const lookalikes: List<Str> = [
  "[@ @]",
  "[@] (@)",
  "[@](@ @)",
  "[@][@]",
  "[^ @ @]",
  "(§)",
  "@<@, @>@",
  "@ < @ > @",
  "@ <?@ @>",
  "@&@",
  "#@",
  "@ [ @",
  "@ ] @",
  "`<@> [@](@)`",
  "`<!--` @ `-->`",
  "``@ ` <@\n@>``",
  "```@``` @",
  `\<@\>`,
  `\[@\](@)`,
  "\\`[@](/no)\\`",
  "`\{\{ @ }}`",
]

const block_markup: List<Str> = [
  "§",
  "§\n§",
  "# @ @",
  "### @ ###",
  "§\n===",
  "§\n---",
  "* * *",
  "- §\n+ §\n  §",
  "§\n1. §\n2. §",
  "7) §\n8) §",
  "> §\n> > §",
  "| @ | @ |\n|-|:-:|\n| § | @ |",
  "[^no]: §",
  "```no no\n<!-- @\n\n~~~\n[@](@) -->\n```",
  "> ~~~~\n> <@>\n> ~~~\n> <@>\n> ~~~~",
  "[@]: @ @",
  `[unused]: https://no.example "No no"`,
  "<div class=no>\n\n¶\n\n</div>",
]

test "Markdown keeps every word that a reader sees, in order, and no other" (seed: u64) {
  inline = inline_markup + picture_markup + lookalikes
  sample = Grammar { inline, blocks: block_markup, between_blocks: "\n\n" }.sample(seed)
  imports = each("", "\nimport \{ No } from 'no:no';\nimport No from \"../no\"\n\n")
  source = "{imports}{sample.source}\n\n[named link]: /no".replace("\n", each("\n", "\r\n"))
  expect words_in(read(source)) == sample.words
}

test "code that has the end of a template or a comment doesn't close a stray start" {
  (stray, code) = each((`I drew {{ on it`, "```\nf(\{a:\{b}})\n```"), ("So <!--", "Type `-->`"))
  expect read("{stray}\n\nMy story\n\n{code}").paragraphs.has("My story")
}

test "nothing is hidden unless both of its marks are outside code" {
  (open, close) = each(
    hidden.marks.map(((start, end)) => ("{start}", "{end}"))
      + elements.players.map(name => ("<{name}", "</{name}>"))
  )
  code = each("`@`", "`` @ ``", "```\n@\n```", "> ~~~\n> @\n> ~~~")
  (before, after) = each((code.replace("@", open), close), (open, code.replace("@", close)))
  expect read("{before}\n\nMy story\n\n{after}").paragraphs.has("My story")
}

test "what only looks like WordPress's picture markup is kept" {
  text = each(like_picture_markup)
  expect read("{text}\n\nJam]").paragraphs == [text, "Jam]"]
}

test "picture markup is kept in code, and after a backslash" {
  markup = each("[gallery a=b]", "[caption a=b]c[/caption]")
  code =
    each("`@`", "```\n@\n```", "    @", "- x\n\ny\n\n\tz\n\t@", "# x\n    @", "> ~~~\n> @\n> ~~~")
  source = each(code.replace("@", markup), markup.replace("[", `\[`))
  expect read(source).paragraphs.any(paragraph => paragraph.replace(`\`, "").ends_with(markup))
}

test "picture markup is left out where it's indented, but isn't code" {
  around = each("x\n    @", "- x\n\n    @", "- x\n\n  \n    ~\n\n    @", "    x\n@", "x\n\n  @")
  expect words_in(read(around.replace("@", "[gallery a=b]"))) == ["x"]
}

const punctuation = "!\"#$%&'()*+,-./:;<=>?@[\\]^_`\{|}~"

const like_markup: List<Str> = [
  "didn't",
  "é",
  "1.",
  "# a",
  "- a",
  "> a",
  "[a](b)",
  "![a](b)",
  "[a]: b",
  "<b>",
  "<!-- a -->",
  "&amp;",
  "```",
  "*a*",
  `{{a}}`,
  `{:a}`,
  "[gallery a=b]",
]

// Returns some text that's full of marks, and the same with a backslash before each of them.
fn marks_and_escapes(choices: [u8]) -> (Text, Text) {
  parts = punctuation.char_list().map(mark => "{mark}") + like_markup.map(part => "{part}")
  text = choices.map(choice => parts[choice % parts.size]).join("")
  escaped =
    text.char_list().map(char => if punctuation.contains("{char}") { "\\{char}" } else { "{char}" })
  (text, escaped.join(""))
}

test "any text is shown as it is, once its marks are escaped" (choices: [u8; 6]) {
  (text, escaped) = marks_and_escapes(choices)
  around =
    each("@", "## @", "@\n===", "- @", "-\n- *@*", "> @", "[@](/no)", "<b>@</b>", "- <br>\n\n    @")
  found = read(around.replace("@", escaped))
  expect (found.title else found.paragraphs.join("|")) == text
}

test "code keeps all of its backslashes" (choices: [u8; 6]) {
  (_, escaped) = marks_and_escapes(choices)

  // Backticks and asterisks are dropped even from code.
  code = "a{escaped.replace("\\`", "").replace(`\*`, "")}b\\"
  around = each("`@`", "```\n@\n```", "> ~~~\n> @\n> ~~~", "    @", "\t@", "    # @", "    - @")
  found = read(around.replace("@", code))
  expect (found.title else found.paragraphs.join("|")) == code
}

test "a backslash that's before no mark is shown, unless it breaks a line" {
  (source, shown) = each(
    ("It rained all day\\\nand night", "It rained all day and night"),
    ("> - It rained all day\\\n>   and night", "It rained all day and night"),
    ("It rained all day\\\\\nand night", `It rained all day\ and night`),
    ("It rained `all day\\\nand` night", `It rained all day\ and night`),
    ("    It rained all day\\\n    and night", `It rained all day\ and night`),
    ("It rained\\\n\nall day\\", `It rained\|all day\`),
    ("- It rained\\\n- all day", `It rained\|all day`),
    (`C:\bees \é \ \’`, `C:\bees \é \ \’`),
  )
  expect read(source).paragraphs.join("|") == shown
}

test "a footnote's later paragraphs are indented, but aren't code" {
  expect read("[^1]: So.\n\n    I didn\\'t.").paragraphs.last() == "I didn't."
}

const links_and_pictures: List<Str> = [
  "[@](/no)",
  "[@][Named Link]",
  "[Named\nlink][]",
  "[named link]",
  "![no](no.png)",
  "![no][named link]",
  "![Named Link]",
  "[![no](no.png)\{.no}](/no)",
  "[![named link]](/no)",
]

const settings: List<Str> = [
  ".no",
  ".no-no_2",
  "#no",
  "no=no",
  "width=50%",
  `data-no="no } [no](no) 'no'"`,
  "no='no,\nno'",
  `no=""`,
  `no="no \" no"`,
]

fn some_settings(edit rng: random.Rng, extra: [Str] = []) -> Text {
  var parts = rng.sample(settings, rng.between(1, 4)) + extra
  rng.shuffle(edit parts)
  padding = pick(edit rng, ["", " "])
  "\{{padding}{parts.join(pick(edit rng, [" ", "\t", "\n", "  \n  "]))}{padding}}"
}

fn shown(source: Str) -> Text { read("{source}\n\n[named link]: /no").paragraphs.join("|") }

test "settings after any link or picture change nothing that's shown" (seed: u64) {
  var rng = random.new(seed)
  (link, indent) = (each(links_and_pictures), each("", "> "))
  source = "And so it goes {link}{some_settings(edit rng)} on".replace("\n", "\n{indent}")
  expect shown("{indent}{source}") == shown("And so it goes {link} on")
  expect shown("{link} on").find_in(ascii_set("[]!\{")) is none
}

test "braces stay if they have other words, follow no link, or are in code" (seed: u64) {
  var rng = random.new(seed)
  other = pick(edit rng, ["bees", "...", "#", "=no", "a = b", "no,"])
  source = each(
    "[a](/no){some_settings(edit rng, [".kept", other])}",
    each("[a](/no) ", "[a]", "![a]", "a", "[^1]", `[a](/no)\`) + `{.kept}`,
    "[a](/no)\{.kept\n\n.no}",
    each("`@`", "```\n@\n```", "    @").replace("@", each(`[a](/no){.kept}`, `![named link].kept`)),
  )
  expect shown(source).contains(".kept")
  expect shown(source).contains("named link") == source.contains("![named link]")
}

test "a number in brackets isn't run into the word before it, even if it names a link" {
  expect read("Bees[1] sting.\n\n[1]: /no").paragraphs == ["Bees[1] sting."]
}

const labels: List<Str> = [
  "her bees",
  "her [old] bees",
  "gallery size=large",
  `caption id="1"`,
  "é",
]

const addresses: List<Str> = [
  "/no",
  "no.html#no",
  "https://no.example/no_(no)",
  `/no\)`,
  "<no no)>",
  `{% post_url 2014-04-06-no %}`,
  `{{< ref "no (no.md" >}}`,
  `{{ site.url }}{% link no.md %}#no`,
  `/no/{{ no }}`,
]

const titles: List<Str> = [
  `"No no"`,
  `"No :) no"`,
  `'No :( no'`,
  `"No ] no"`,
  `'No [ "no"'`,
  `"No \") no"`,
  "(No no)",
  "\"No\nno :)\"",
]

test "a link is read as just its label, whatever its address and title" (seed: u64) {
  var rng = random.new(seed)
  var target = pick(edit rng, addresses)
  if rng.chance(0.7) {
    target.add(pick(edit rng, [" ", "\t", "\n  "]) + pick(edit rng, titles))
  }

  label = pick(edit rng, labels)
  (link, seen) = each(("[{label}]@", label), ("![{label}]@", ""), ("[![no]@ {label}]@", label))
  source = each(
    "So it goes on {link.replace("@", "({target})")} and on",
    "So it goes on {link.replace("@", "[Nö 1]")} and on\n\n[nÖ  1]:{each("", " ", "\n", " \n  ")}{target}",
  )
  indent = each("", "> ")
  expect read("{indent}{source.replace("\n", "\n{indent}")}\n\nThe end").paragraphs
    == ["So it goes on {seen} and on".replace("  ", " "), "The end"]
}

test "prose below a name in brackets, or below a link's definition, is kept" {
  (above, line) = each(
    ("[Update]:", each(`I "borrowed" this`, "Well (laughs), you know", "/me too", "\nNo", "> No")),
    (each("[1]: /no", `[1]: {% no %}`), each("No", `"No," she said`, "(No) she said", "\n\"No\"")),
    (`[1]: /no "No"`, `"No no"`),
    ("    [a]:", "    b"),
  )
  expect read("{above}\n{line}").paragraphs.join("|").ends_with(line.trim().trim_prefix("> "))
}

test "a caption whose one word is in round brackets isn't a link" {
  expect read(`[caption id="no" width=640](Figs)[/caption]`).paragraphs == ["(Figs)"]
}

test "a line defines a name just if it still does once hidden text is gone" {
  (definition, expected) = each(
    (each("[a]: /no <!-- no -->", "<!-- no -->[a]: /no", `[a]: {{ no }}`), "Bees"),
    ("<!--\n[a]: /no\n-->", "[Bees][a]"),
    (each("[a]: <!-- no -->", "[a]:\n<!-- no -->"), "[Bees][a]|[a]:"),
  )
  expect shown("[Bees][a]\n\n{definition}") == expected
}
