import ./markup { words_in }
import ./words

test "a blank line ends a paragraph of plain text" {
  expect read("\nOne\r\n  two\r\n \r\n\r\n# <three>\tfour")
    == Prose { paragraphs: ["One\x0btwo", "# <three> four"] }
}

test "plain text with no web address keeps every word, whatever it looks like" (source: Text) {
  if ["http://", "https://", "www."].any(start => source.lower_ascii().contains(start)) { return }
  expect words_in(read(source)) == words.keys(source)
}

test "WordPress's picture markup is kept in plain text" {
  expect read("[gallery a=b][/caption]").paragraphs == ["[gallery a=b][/caption]"]
}
