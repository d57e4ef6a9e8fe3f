// Pairs up brackets and quotes, for the readers of links and of WordPress's markup.

// Without a limit, each of many unclosed brackets would be followed to the end of the paragraph.
pub const max_nesting = 32

// Finds the bracket that closes the one that `text` starts with, as in "[the [old] chapel]".
pub fn find_closing(text: Str, close: u8) -> Size? {
  var depth = 0
  for at, byte in text.bytes {
    if byte == text[0] { depth += 1 }
    if byte == close { depth -= 1 }
    if depth == 0 { return at }
    if depth > max_nesting { break }
  }

  none
}

// Returns what follows the closing quote, given text that starts with an opening one. Markup has no
// escapes inside quotes, unlike front matter.
pub fn after_quotes(text: Str) -> Str? { text[(try text.bytes[1..].find(text[0])) + 2..] }
