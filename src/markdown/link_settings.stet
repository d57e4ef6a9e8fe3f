// Reads the settings that Pandoc puts after a link or a picture, as in {.wide #hive width="300"}.

const name_bytes = ascii_set_where(
  byte => byte.is_letter() or byte.is_digit() or byte is '-' | '_' | ':' | '.' | '#'
)

const value_ends = ascii_set(" \t\n\{}")

fn is_word_start(byte: u8?) -> Bool {
  byte is some('a'..='z' | 'A'..='Z' | '0'..='9' | '-' | '_' | 128..=255)
}

// Returns what follows the `.class`, `#id` or `name=value` that `text` starts with.
fn after_setting(text: Str) -> Str? {
  if text.get(0) is some('.' | '#') {
    return if is_word_start(text.get(1)) { text[(try text.find_in(value_ends))..] } else { none }
  }

  if not is_word_start(text.get(0)) { return none }
  value = try text[text.skip(0, name_bytes)..].strip_prefix("=")
  match value.get(0) {
    some('"') => value[1..].cut('"').1
    some('\'') => value[1..].cut('\'').1
    else => if value.find_in(value_ends) is some(size) and size > 0 { value[size..] } else { none }
  }
}

// Returns the size of the braces that `text` starts with, or 0 unless they hold only settings.
pub fn size_in(text: Str) -> Size {
  var rest = text.strip_prefix("\{") else return 0
  loop {
    if rest.trim_start().strip_prefix("}") is some(after) { return text.size - after.size }
    rest = after_setting(rest.trim_start()) else return 0
  }
}
