// Goes from posts that retell a story to what the screens show, at 80x24.
import extra/tui { Frame }
import ./archive { Archive }
import ./keyboard { down, frame_after, lit_panes, text_in, unspaced }
import ./post { Post }
import ./samples { post_on }
import ./screens/styles

const bees: Text =
  "My grandmother kept her bees behind the chapel at Llanfair, and on the morning my "
    + "grandfather died she walked up in her slippers and knocked on each hive with the door key."

const again: Text = "My gran kept her bees behind the chapel in Llanfair, and on the morning my "
  + "grandad died she walked up in her old slippers and knocked on every hive with the door key."

fn titled(title: Str, date: Str, text: Str) -> Post { Post { ..post_on(date, text), title } }

// Has post A, the draft and any others, with nine unrelated posts that end with `sign_off`.
fn blog(a: Str, draft: Str, others: [Post] = [], sign_off: Str = "") -> Archive {
  unrelated = List.filled_by(
    9,
    day => post_on("2020-01-0{day + 1}", "Nothing{day} happened{day}.\n{sign_off}"),
  )
  Archive.new(unrelated + others + [titled("A", "2015-03-04", a), titled("Draft", "draft", draft)])
}

fn screen(posts: Archive, keys: Str = "") -> Frame { frame_after(posts, keys, (80, 24)) }

// Checks that the screen has each of these, in this order.
fn check_shows(frame: Frame, parts: [Str]) {
  var rest = frame.text()
  for part in parts {
    expect rest.contains(part)
    rest = copy (rest.cut_text(part).1 else panic("it's there"))
  }
}

fn picked_out(frame: Frame) -> List<Text> { lit_panes(frame, style => style == styles.key_word) }

fn with_passage_and_retelling() -> Archive {
  blog("{bees} Quince, medlar, damson, sloe.", "{bees} And quince and medlar and damson and sloe.")
}

test "a chain with three words outside a passage isn't a retelling" {
  frame = screen(blog("{bees} Quince, medlar, damson.", "{bees} And quince and medlar and damson."))
  check_shows(frame, ["Reuse passages (1)", "1 passage, 32 words  "])
  expect text_in(frame, styles.key_word).is_empty()
}

test "with four it is, and those that aren't lit as a passage are picked out" {
  frame = screen(with_passage_and_retelling())
  check_shows(frame, ["Reuse passages (1)", "1 passage, 32 words, 1 retelling "])
  expect text_in(frame, styles.key_word) == "quince medlar damson sloe"
  expect text_in(frame, styles.reuse) == bees.trim_suffix(".")
}

test "side by side, a retelling comes after the passages, with all of its key words picked out" {
  posts = with_passage_and_retelling()
  expect picked_out(screen(posts, "\r")).is_empty()

  frame = screen(posts, "\r{down}")
  check_shows(frame, ["32 words  My grandmother", "19 key words  grandmother kept", "2 of 2"])
  told = "grandmother kept bees behind chapel Llanfair morning grandfather died walked slippers "
    + "knocked hive door key quince medlar damson sloe"
  expect picked_out(frame) == [unspaced(told), unspaced(told.replace("quince", "Quince"))]
  expect text_in(frame, styles.reuse).is_empty()
}
