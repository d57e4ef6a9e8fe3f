// Goes from a blog with a sign-off to what the screens show. The first tests are of one that most
// posts have, and the rest of one that takes --ignore.
import system { FakeDisk }
import extra/tui { Frame }
import ./archive { Archive }
import ./keyboard {
  check_counts, check_shows, down, escape, frame_after, lit_panes, note_of, screen, text_in,
  unspaced,
}
import ./on_disk { name_a, open, open_with, write_post }
import ./post { Post }
import ./samples { again, bees, fruit, gate, more, titled, unrelated_posts }
import ./screens/styles

with Fs, Disk, FileInfo, FileControl = FakeDisk.new()

test "the sign-off's last word doesn't hide a repeat that has that word" {
  cat = "The cat would not come out until Tuesday"
  write_post("a.md", "{cat}.\n\n{gate}")
  blog = open_with("{cat}.\n\n{gate}", gate)
  expect blog.relatives() == ["a.md: 1 of 8 words"]

  frame = frame_after(blog.posts, "")
  expect text_in(frame, styles.reuse) == cat
  expect text_in(frame, styles.muted).contains(gate.trim_suffix("."))
}

test "the sign-off's last word isn't left off the ends of a passage" {
  (told, love) =
    ("You never know what a hive of bees will do to you", "As ever, my love to all of you.")
  write_post("a.md", "{told}. Ours stung.\n\n{love}")
  blog = open_with("{told}. Mine swarmed.\n\n{love}", love)
  expect blog.relatives() == ["a.md: 1 of 12 words"]
  expect text_in(frame_after(blog.posts, ""), styles.reuse) == told
}

test "a sign-off with a PS after it doesn't make a passage of seven words" {
  sign_off = each(gate, "Love, Maggie")
  text = "Six jars of jelly set overnight.\n\n{sign_off}\n\nPS"
  write_post("a.md", "{text} plums")
  expect not open_with("{text} pears", sign_off).reuses_anything()
}

test "the sign-off's last word is discounted where it ends a post" {
  text = "Seven jars of quince jelly set overnight, Maggie"
  write_post("a.md", text)
  expect not open_with(text, "Love, Maggie").reuses_anything()
}

test "a short sign-off relates no posts when a PS is on the next line" {
  (extension, sign_off) = each(
    (each("md", "txt"), each("Love, Maggie\n", "Love, Maggie  \n", "Love,\nMaggie\n")),
    ("md", each("Love, Maggie\\\n", "Love, Maggie<br>")),
  )
  end = "\n\n{sign_off}PS "
  for number in 0..5 {
    write_post("2020-01-0{number + 1}.{extension}", "Post{number}.{end}Note{number}.")
  }

  write_post("2021-01-01.{extension}", "Figs. More on that next week.{end}Jam.")
  frame = screen(open("Rain. More on that next week.{end}Tea.", "draft.{extension}").posts)
  check_counts(frame, 0, 0, 0)
  expect text_in(frame, styles.muted).contains("Love, Maggie")
  expect frame.text().contains("Love, Maggie PS Tea.")
}

test "a short sign-off still counts straight below a long line, unless that has a stop" {
  stop = each("", ".")
  end = "{stop}\nLove, Maggie\nPS "
  for day in 0..5 {
    write_post("2020-01-0{day + 1}.md", "It was day {day}{end}Note{day}.")
  }

  write_post(name_a, "Figs. More on that next week{end}Jam.")
  expect open("Rain. More on that next week{end}Tea.").relatives().join("|")
    == if stop.is_empty() { "{name_a}: 1 of 8 words" } else { "" }
}

test "a word that ends a line in every post still counts toward a passage" {
  end = each("Love,\nMaggie", "It rained all that day and all night. The\nbees stayed in.")
  text = "I love the smell of a warm hive.\n\n{end}"
  write_post(name_a, text)
  expect open_with(text, end).relatives() == ["{name_a}: 1 of 8 words"]
}

const opening = "If you enjoyed this post, please subscribe to my weekly newsletter"
const plug: Text = "{opening}, follow me on Mastodon, or buy a jar of honey from the farm shop."

// Has nine unrelated posts, three that end with the plug, the draft and any others.
fn plugged_blog(draft: Str, ignored: [Text], others: [Post] = []) -> Archive {
  plugged = [
    titled("S1", "2022-03-04", "Jam.\n{plug}"),
    titled("S2", "2023-03-04", "Tea.\n{plug}"),
    titled("S3", "2024-03-04", "Eggs.\n{plug}"),
  ]
  Archive.new(unrelated_posts() + plugged + others + [titled("Draft", "draft", draft)], ignored)
}

fn post_a(text: Str) -> Post { titled("A", "2015-03-04", text) }

// Checks that just this much of the opened post is dim.
fn check_dim(frame: Frame, text: Str) {
  expect lit_panes(frame, style => style == styles.muted).has(unspaced(text.trim_suffix(".")))
}

test "a sign-off that isn't in most posts relates them, unless it's ignored just as it is" {
  ignored = each<List<Text>>([], [plug.replace("honey", "jam")])
  posts = plugged_blog("Rain.\n{plug}", ignored)
  check_counts(screen(posts), 3, 0, 0)
  check_shows(screen(posts), [
    "S1",
    "1 passage, 25 words",
    "S2",
    "1 passage, 25 words",
    "S3",
    "1 passage, 25 words",
  ])
  expect note_of(posts, "Draft") == "repeats 2022"
  expect posts.missing_texts().keys() == ignored
}

test "an ignored sign-off is dim and relates nothing, but the word filter still finds it" {
  posts = plugged_blog("Rain.\n{plug}", [
    each(plug, plug.upper_ascii().replace(",", "").replace(".", "")),
  ])
  check_counts(screen(posts), 0, 0, 0)
  check_dim(screen(posts), plug)
  expect lit_panes(screen(posts), style => style.underline).is_empty()

  other = screen(posts, "{escape}{down}{down}\r")
  check_shows(other, ["Relatives of 2023-03-04  S2"])
  check_counts(other, 0, 0, 0)
  check_dim(other, plug)

  expect posts.documents.all(text => note_of(posts, text.post.title).is_empty())
  expect posts.missing_texts().is_empty()
  check_shows(screen(posts, "{escape}/mastodon\r"), ["3 of 12 posts", "Draft", "S3", "S2", "S1"])
}

test "a retelling is all that's left once the sign-off is ignored" {
  posts = plugged_blog("{again}\n{plug}", [plug], [post_a(bees)])
  check_counts(screen(posts), 0, 1, 0)
  check_shows(screen(posts), ["2015-03-04  A", "1 retelling, 13 key words"])
  expect note_of(posts, "Draft") == "retells 2015"
}

test "posts with only part of the sign-off are related to each other, and to no others" {
  posts = plugged_blog(
    "Rain.\n{plug}",
    [plug],
    [titled("P", "2016-03-04", "{opening}."), titled("Q", "2017-03-04", "{opening}.")],
  )
  check_counts(screen(posts), 0, 0, 0)

  frame = screen(posts, "{escape}{down.repeat(13)}\r")
  check_counts(frame, 1, 0, 0)
  check_shows(frame, ["Relatives of 2017-03-04  Q", "2016-03-04  P", "1 passage, 11 words"])
}

test "two sign-offs may be ignored" {
  (draft, others) = ("{gate}\n{plug}", [post_a("Figs.\n{gate}")])
  frame = screen(plugged_blog(draft, [plug], others))
  check_counts(frame, 1, 0, 0)
  check_shows(frame, ["2015-03-04  A", "1 passage, 11 words"])
  check_counts(screen(plugged_blog(draft, [plug, gate], others)), 0, 0, 0)
}

test "a key word is picked out in the story, and dim in ignored text" {
  posts = plugged_blog("{more}\nQuince jelly for sale.", ["Quince jelly for sale"], [post_a(fruit)])
  frame = screen(posts)
  check_shows(frame, ["Retell it (1)", "2015-03-04  A", "1 retelling, 8 key words"])
  expect text_in(frame, styles.key_word) == "Quince medlar damson sloe rowan elder hazel walnut"
  check_dim(frame, "Quince jelly for sale")
  expect posts.missing_texts().is_empty()
}

test "an uncommon word isn't lit in ignored text, and the posts aren't lined up there" {
  sale = "QUINCE jelly for sale."
  posts = plugged_blog("{sale}\nQuince, sloe, medlar.", [sale], [post_a("{sale}\n{fruit}")])
  check_counts(screen(posts), 0, 0, 1)
  expect text_in(screen(posts), styles.uncommon_word) == "Quince sloe medlar"
  check_dim(screen(posts), sale)

  compared = screen(posts, "\r")
  expect text_in(compared, styles.uncommon_word) == "Quince Quince"
  expect not compared.text().contains("for sale")
  check_shows(screen(posts, escape), ["Its distinctive words", "│ quince, sloe, medlar  "])
}
