import /src/keyboard { down, escape, frame_after, text_in, with_draft }
import /src/samples { story }

fn has_row_with(screen: Str, left: Str, right: Str) -> Bool {
  screen.lines().any(row => row.cut_text(left).1 is some(after) and after.contains(right))
}

test "the paragraphs are lined up at the passage, and no others are shown" {
  posts = with_draft("Unrelated.\n{"Far too many words. ".repeat(each(8, 200))}{story}.")
  screen = frame_after(posts, "\r").text()
  expect has_row_with(screen, "draft  Again", "2014-05-04  Chapel")
  expect has_row_with(screen, "my ", "Well, my grandmother")
  expect not screen.contains("Unrelated") and not screen.contains("It poured")
}

test "each side highlights the passage as that post has it" {
  frame = frame_after(with_draft("So {story}!"), "{down}\r")
  expect text_in(frame, styles.reuse)
    == "{story} MY GRANDMOTHER kept her bees (behind the old chapel"
}

test "a passage that crosses paragraphs shows all of them" {
  screen = frame_after(
    with_draft("Before my grandmother kept her bees.\nBehind the old chapel, after."),
    "\r",
  ).text()
  expect screen.contains("Before my") and screen.contains("chapel, after.")
}

test "the arrows step through the passages" {
  posts = with_draft("Firstly {story}.\nSecondly {story}.")
  (first, second) = (frame_after(posts, "\r").text(), frame_after(posts, "\r{down}").text())
  expect first.contains("1 of 2") and first.contains("Firstly") and not first.contains("Secondly")
  expect second.contains("2 of 2") and second.contains("Secondly")
}

test "posts that only share words are lined up at each word, with no reuse highlighted" {
  frame = frame_after(with_draft("Sloe gin.\nMedlar cheese, quince paste."), "\r{down}")
  expect has_row_with(frame.text(), "Medlar cheese", "Add one medlar")
  expect text_in(frame, styles.reuse).is_empty()
}

test "o opens the other post, and Esc retraces the steps" {
  posts = with_draft(story)
  expect frame_after(posts, "{down}\ro").text().contains("Relatives of 2020-06-07  Swarm")
  expect frame_after(posts, "{down}\ro{escape}{escape}").runs() == frame_after(posts, down).runs()
}
