// Leaves out the HTML and MDX tags in a block of Markdown, and addresses in angle brackets.
import /src/prose

pub const name_bytes =
  ascii_set_where(byte => byte.is_letter() or byte.is_digit() or byte is '-' | '_' | ':')

const value_bytes = ascii_set_where(byte => byte is not ' ' | '\n' | '<' | '>')

// Returns what follows the attribute that `text` starts with. MDX puts a value in braces.
fn after_attribute(text: Str) -> Str? {
  if not (try text.get(0)).is_letter() { return none }
  rest = text[text.skip(0, name_bytes)..].trim_start()
  value = (rest.strip_prefix("=") else return rest).trim_start()
  match value.get(0) {
    some('"') => value[1..].cut('"').1
    some('\'') => value[1..].cut('\'').1
    some('{') => value.cut('}').1
    else => value[value.skip(0, value_bytes)..]
  }
}

// Reads the tag or the address that follows a "<", as its element's name and the text after it.
fn tag(text: Str) -> (Text, Str)? {
  inside = text.trim_prefix("/")
  if not (try inside.get(0)).is_letter() { return none }

  word = inside[..inside.skip(0, value_bytes)]
  if (word.has(':') or word.has('@')) and inside[word.size..].strip_prefix(">") is some(after) {
    return ("", after)
  }

  name = inside[..inside.skip(0, name_bytes)]
  var rest = inside[name.size..].trim_start()
  loop {
    if rest.trim_prefix("/").strip_prefix(">") is some(after) { return (name.lower_ascii(), after) }
    rest = (try after_attribute(rest)).trim_start()
  }
}

// An HTML tokenizer would take all of "x<y, but z>y" for a tag.
pub fn without_tags(source: Str) -> Text {
  var shown = "", rest = source
  while rest.cut('<') is (before, some(inside)) {
    if tag(inside) is some((element, after)) {
      if element == "br" {
        // With a newline beside it, it still ends only one line.
        shown.add("{before.trim_end()}\n")
        rest = after.trim_start()
      } else {
        shown.add(before)
        if prose.separates_words(element) { shown.push(' ') }
        rest = after
      }
    } else {
      shown.add("{before}<")
      rest = inside
    }
  }

  shown + rest
}
