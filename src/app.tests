import ./keyboard { escape, frame_after, with_draft }

fn warned_screen(keys: Str) -> Text {
  frame_after(with_draft(""), keys, warnings: ["a.md has no date"]).text()
}

test "warnings are counted, and ! shows them" {
  expect warned_screen("").contains("! 1 warning")
  expect warned_screen("!").contains("a.md has no date")
  expect warned_screen("!{escape}") == warned_screen("")
}
