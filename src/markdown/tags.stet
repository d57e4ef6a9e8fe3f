// Leaves out the HTML and MDX tags in a block of Markdown, and addresses in angle brackets.
import /src/elements
import /src/name_bytes
import ./attributes

// Reads the tag or the address that follows a "<", as its element's name and the text after it.
fn tag(text: Str) -> (Text, Str)? {
  inside = text.trim_prefix("/")
  if not (try inside.get(0)).is_letter() { return none }

  word = inside[..inside.skip(0, attributes.bare_bytes)]
  if (word.has(':') or word.has('@')) and inside[word.size..].strip_prefix(">") is some(after) {
    return ("", after)
  }

  name = inside[..inside.skip(0, name_bytes.in_tag)]
  var rest = inside[name.size..].trim_start()
  loop {
    if rest.trim_prefix("/").strip_prefix(">") is some(after) { return (name.lower_ascii(), after) }
    rest = (try attributes.after_attribute(rest)).trim_start()
  }
}

// An HTML tokenizer would take all of "x<y, but z>y" for a tag.
pub fn without_tags(source: Str) -> Text {
  var shown = "", rest = source
  while rest.cut('<') is (before, some(inside)) {
    if tag(inside) is some((element, after)) {
      if element == "br" {
        // With a newline beside it, it still ends only one line.
        shown.add("{before.trim_end()}\n")
        rest = after.trim_start()
      } else {
        shown.add(before)
        if elements.separates_words(element) { shown.push(' ') }
        rest = after
      }
    } else {
      shown.add("{before}<")
      rest = inside
    }
  }

  shown + rest
}
