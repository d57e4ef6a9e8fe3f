import /src/keyboard { down, frame_after, text_in, with_draft }
import /src/samples { post_on, story }

test "a passage that's shared with a recent post is followed back to the first" {
  frame = frame_after(with_draft(story), "{down}\r\r")
  expect frame.text().contains("First appearance: 2014-05-04  Chapel")
  expect frame.text().contains("The whole passage (3)") and frame.text().contains("Wales.")
  expect ui.highlighted_text(frame).contains("first appearance")
  expect text_in(frame, styles.reuse) == story
}

test "a part of it can be followed further back" {
  posts = with_draft(story)
  expect frame_after(posts, "\r\r").text().contains("Part of it is older: 2012-03-01  Beginnings")
  expect not frame_after(posts, "\r\r\t\r").text().contains("older")
  expect ui.highlighted_text(frame_after(posts, "\r\r\t")).contains("8 of its 9 words")
  expect frame_after(posts, "\r\r\t\r").text().contains("First appearance: 2012-03-01  Beginnings")
}

test "o opens the selected post" {
  expect frame_after(with_draft(story), "\r\r{down}o")
    .text()
    .contains("Relatives of 2020-06-07  Swarm")
}

test "it doesn't name a first appearance if no post that has it is dated" {
  posts = Archive.new([post_on("undated", story), post_on("draft", story)])
  screen = frame_after(posts, "\r\r").text()
  expect screen.contains("First appearance: unknown") and not screen.contains("first appearance")
}
