// Reads the attributes in a tag, and the settings that Pandoc puts after a link or a picture, as in
// {.wide #hive width="300"}.
import /src/brackets { after_quotes }
import /src/name_bytes

// In a tag, a value or an address that isn't in quotes has only these.
pub const bare_bytes = ascii_set_where(byte => byte is not ' ' | '\n' | '<' | '>')

// Returns what follows the attribute that `text` starts with. MDX puts a value in braces.
pub fn after_attribute(text: Str) -> Str? {
  if not (try text.get(0)).is_letter() { return none }
  rest = text[text.skip(0, name_bytes.in_tag)..].trim_start()
  value = (rest.strip_prefix("=") else return rest).trim_start()
  match value.get(0) {
    some('"' | '\'') => after_quotes(value)
    some('{') => value.cut('}').1
    else => value[value.skip(0, bare_bytes)..]
  }
}

const setting_ends = ascii_set(" \t\n\{}")

fn is_word_start(byte: u8?) -> Bool {
  byte is some('a'..='z' | 'A'..='Z' | '0'..='9' | '-' | '_' | 128..=255)
}

// Returns what follows the `.class`, `#id` or `name=value` that `text` starts with.
fn after_setting(text: Str) -> Str? {
  if text.get(0) is some('.' | '#') {
    return if is_word_start(text.get(1)) { text[(try text.find_in(setting_ends))..] } else { none }
  }

  if not is_word_start(text.get(0)) { return none }
  value = try text[text.skip(0, name_bytes.in_setting)..].strip_prefix("=")
  match value.get(0) {
    some('"' | '\'') => after_quotes(value)
    else => if value.find_in(setting_ends) is some(size) and size > 0 {
      value[size..]
    } else {
      none
    }
  }
}

// Returns the size of the braces that `text` starts with, or 0 unless they hold only settings.
pub fn settings_size(text: Str) -> Size {
  var rest = text.strip_prefix("\{") else return 0
  loop {
    if rest.trim_start().strip_prefix("}") is some(after) { return text.size - after.size }
    rest = after_setting(rest.trim_start()) else return 0
  }
}
