import ./keyboard { escape, frame_after, with_draft }
import ./samples { blog, overlapping_texts, story }

fn warned_screen(keys: Str) -> Text {
  frame_after(with_draft(""), keys, warnings: ["a.md has no date"]).text()
}

test "warnings are counted, and ! shows them" {
  expect warned_screen("").contains("! 1 warning")
  expect warned_screen("!").contains("a.md has no date")
  expect warned_screen("!{escape}") == warned_screen("")
}

fn explore(posts: Archive, size: (Int, Int), choices: [u8]) {
  var state = App.new(posts), session = ui.Session.new(size)
  for choice in choices + [0] {
    _ = session.render((edit provider) => with ui.View = edit provider {
      state.show(posts, ["Oh"])
    })

    events = session.active_events().filter(event => event is not :key(:char('q'), _))
    session.send_event(events[choice % events.size])
  }
}

test "any keys can be pressed on any blog" (seed: u64, choices: [u8; 16]) {
  explore(blog(overlapping_texts(seed)), (60, 14), choices)
}

test "each screen can be drawn at any size, and a post can't send the terminal commands" {
  size = (each(0, 1, 5, 9, 30, 300), each(0, 1, 4, 7, 90))
  frame =
    frame_after(with_draft("蜂 {story} \x1b[2J"), each(escape, "{escape}t", "", "\r", "\r\r"), size)
  expect not frame.text().has('\x1b')
}
