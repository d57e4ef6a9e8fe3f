// Leaves out the markup that WordPress puts around pictures, which isn't the writer's.
import unicode
import ./brackets { find_closing }

const caption_end = "[/caption]"

const name_bytes = ascii_set_where(byte => byte.is_letter() or byte.is_digit() or byte is '-' | '_')

// A space and then `name=value` tell markup from prose such as "[caption this one yourself]".
fn starts_settings(text: Str) -> Bool {
  (spaces, settings) = unicode.split_prefix_where(text, char => char.is_space())
  name_size = settings.skip(0, name_bytes)
  value = settings[name_size..].strip_prefix("=") else return false
  spaces.size > 0
    and name_size > 0
    and value.get(0) is some(byte)
    and byte != ']'
    and not byte.is_space()
}

// Returns the size of the markup that `text` starts with.
fn markup_size(text: Str) -> Size? {
  if text.starts_with(caption_end) { return caption_end.size }
  after_name = text.strip_prefix("[gallery") else try text.strip_prefix("[caption")
  if starts_settings(after_name) { (try find_closing(text, ']')) + 1 } else { none }
}

// Puts a space in place of each [gallery …], [caption …] and [/caption].
pub fn without_pictures(paragraph: Str) -> Text {
  var shown = "", rest = paragraph
  while rest.find('[') is some(at) {
    if markup_size(rest[at..]) is some(size) {
      shown.add("{rest[..at]} ")
      rest = rest[at + size..]
    } else {
      shown.add(rest[..at + 1])
      rest = rest[at + 1..]
    }
  }

  shown + rest
}
