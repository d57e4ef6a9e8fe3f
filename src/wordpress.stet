// Leaves out the markup that WordPress puts around pictures, which isn't the writer's.
import unicode
import ./brackets { find_closing }
import ./name_bytes

const caption_end = "[/caption]"

// A space and then `name=value` tell markup from prose such as "[caption this one yourself]".
fn starts_settings(text: Str) -> Bool {
  (spaces, settings) = unicode.split_prefix_where(text, char => char.is_space())
  name_size = settings.skip(0, name_bytes.plain)
  value = settings[name_size..].strip_prefix("=") else return false
  spaces.size > 0
    and name_size > 0
    and value.get(0) is some(byte)
    and byte != ']'
    and not byte.is_space()
}

// Returns the size of the markup that `text` starts with.
fn markup_size(text: Str, starts_link: fn(Str) -> Bool) -> Size? {
  if text.starts_with(caption_end) { return caption_end.size }
  after_name = text.strip_prefix("[gallery") else try text.strip_prefix("[caption")
  if not starts_settings(after_name) { return none }

  // A caption's words may be in round brackets, so one that's closed is no link.
  if starts_link(text) and not (text.starts_with("[caption") and text.contains(caption_end)) {
    return none
  }

  (try find_closing(text, ']')) + 1
}

// Puts a space in place of each [gallery …], [caption …] and [/caption]. In Markdown, the first two
// may be a link's label instead, which `starts_link` tells from the text that begins there.
pub fn without_pictures(paragraph: Str, starts_link: fn(Str) -> Bool) -> Text {
  var shown = "", rest = paragraph
  while rest.find('[') is some(at) {
    if markup_size(rest[at..], starts_link) is some(size) {
      shown.add("{rest[..at]} ")
      rest = rest[at + size..]
    } else {
      shown.add(rest[..at + 1])
      rest = rest[at + 1..]
    }
  }

  shown + rest
}
