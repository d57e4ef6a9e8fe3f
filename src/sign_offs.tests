// Goes from a blog whose sign-off isn't in most posts to what the screens show, at 80x24.
import extra/tui { Frame }
import ./archive { Archive }
import ./keyboard {
  check_counts, check_shows, down, escape, lit_panes, note_of, screen, text_in, unspaced,
}
import ./post { Post }
import ./samples { again, bees, fruit, gate, more, titled, unrelated_posts }
import ./screens/styles

const opening = "If you enjoyed this post, please subscribe to my weekly newsletter"
const plug: Text = "{opening}, follow me on Mastodon, or buy a jar of honey from the farm shop."

// Has nine unrelated posts, three that end with the plug, the draft and any others.
fn blog(draft: Str, ignored: [Text], others: [Post] = []) -> Archive {
  plugged = [
    titled("S1", "2022-03-04", "Jam.\n{plug}"),
    titled("S2", "2023-03-04", "Tea.\n{plug}"),
    titled("S3", "2024-03-04", "Eggs.\n{plug}"),
  ]
  Archive.new(unrelated_posts() + plugged + others + [titled("Draft", "draft", draft)], ignored)
}

fn post_a(text: Str) -> Post { titled("A", "2015-03-04", text) }

// Checks that just this much of the opened post is dim.
fn check_dim(frame: Frame, text: Str) {
  expect lit_panes(frame, style => style == styles.muted).has(unspaced(text.trim_suffix(".")))
}

test "a sign-off that isn't in most posts relates them, unless it's ignored just as it is" {
  ignored = each<List<Text>>([], [plug.replace("honey", "jam")])
  posts = blog("Rain.\n{plug}", ignored)
  check_counts(screen(posts), 3, 0, 0)
  check_shows(screen(posts), [
    "S1",
    "1 passage, 25 words",
    "S2",
    "1 passage, 25 words",
    "S3",
    "1 passage, 25 words",
  ])
  expect note_of(posts, "Draft") == "repeats 2022"
  expect posts.missing_texts().keys() == ignored
}

test "an ignored sign-off is dim and relates nothing, but the word filter still finds it" {
  posts = blog("Rain.\n{plug}", [each(plug, plug.upper_ascii().replace(",", "").replace(".", ""))])
  check_counts(screen(posts), 0, 0, 0)
  check_dim(screen(posts), plug)
  expect lit_panes(screen(posts), style => style.underline).is_empty()

  other = screen(posts, "{escape}{down}{down}\r")
  check_shows(other, ["Relatives of 2023-03-04  S2"])
  check_counts(other, 0, 0, 0)
  check_dim(other, plug)

  expect posts.documents.all(text => note_of(posts, text.post.title).is_empty())
  expect posts.missing_texts().is_empty()
  check_shows(screen(posts, "{escape}/mastodon\r"), ["3 of 12 posts", "Draft", "S3", "S2", "S1"])
}

test "a retelling is all that's left once the sign-off is ignored" {
  posts = blog("{again}\n{plug}", [plug], [post_a(bees)])
  check_counts(screen(posts), 0, 1, 0)
  check_shows(screen(posts), ["2015-03-04  A", "1 retelling, 13 key words"])
  expect note_of(posts, "Draft") == "retells 2015"
}

test "posts with only part of the sign-off are related to each other, and to no others" {
  posts = blog(
    "Rain.\n{plug}",
    [plug],
    [titled("P", "2016-03-04", "{opening}."), titled("Q", "2017-03-04", "{opening}.")],
  )
  check_counts(screen(posts), 0, 0, 0)

  frame = screen(posts, "{escape}{down.repeat(13)}\r")
  check_counts(frame, 1, 0, 0)
  check_shows(frame, ["Relatives of 2017-03-04  Q", "2016-03-04  P", "1 passage, 11 words"])
}

test "two sign-offs may be ignored" {
  (draft, others) = ("{gate}\n{plug}", [post_a("Figs.\n{gate}")])
  frame = screen(blog(draft, [plug], others))
  check_counts(frame, 1, 0, 0)
  check_shows(frame, ["2015-03-04  A", "1 passage, 11 words"])
  check_counts(screen(blog(draft, [plug, gate], others)), 0, 0, 0)
}

test "a key word is picked out in the story, and dim in ignored text" {
  posts = blog("{more}\nQuince jelly for sale.", ["Quince jelly for sale"], [post_a(fruit)])
  frame = screen(posts)
  check_shows(frame, ["Retell it (1)", "2015-03-04  A", "1 retelling, 8 key words"])
  expect text_in(frame, styles.key_word) == "Quince medlar damson sloe rowan elder hazel walnut"
  check_dim(frame, "Quince jelly for sale")
  expect posts.missing_texts().is_empty()
}

test "an uncommon word isn't lit in ignored text, and the posts aren't lined up there" {
  sale = "QUINCE jelly for sale."
  posts = blog("{sale}\nQuince, sloe, medlar.", [sale], [post_a("{sale}\n{fruit}")])
  check_counts(screen(posts), 0, 0, 1)
  expect text_in(screen(posts), styles.uncommon_word) == "Quince sloe medlar"
  check_dim(screen(posts), sale)

  compared = screen(posts, "\r")
  expect text_in(compared, styles.uncommon_word) == "Quince Quince"
  expect not compared.text().contains("for sale")
  check_shows(screen(posts, escape), ["Its distinctive words", "│ quince, sloe, medlar  "])
}
