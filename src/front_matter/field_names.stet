// The names of fields: those that the program uses, and how to tell that a line begins with one.
import /src/name_bytes
import ./quotes

// No other field can be asked for. With no fences, it takes a field that `tells_bare_lines`, or the
// mark of an unpublished post, to tell fields from prose such as "Note: it rained".
pub table Field | tells_bare_lines: Bool | holds_tags: Bool {
  title         | true                   | false
  date          | true                   | false
  pubdate       | true                   | false
  publishdate   | true                   | false
  draft         | false                  | false
  published     | false                  | false
  tags          | true                   | true
  tag           | false                  | true
  categories    | false                  | true
  category      | false                  | true
}

pub const separators = ascii_set(":=")

// Splits a line into its name, in lower case, and its value, if the name is one word of ASCII, in
// quotes or not. Only such a field is read, since no `Field` has another kind of name.
pub fn cut_simple_name(line: Str) -> (Text, Str)? {
  at = try line.find_in(separators)
  written = line[..at].trim_end()
  name = if quotes.is_opened(written) { quotes.unquoted(written) } else { copy written }
  if name.is_empty() or name.skip(0, name_bytes.plain) < name.size { return none }
  (name.lower_ascii(), line[at + 1..].trim())
}

// Takes any name, such as "last modified" or "image.alt". Such a field isn't read, but it ends the
// value above it, and between fences it isn't prose.
pub fn has_any_name(line: Str) -> Bool {
  line.get(0) is not some(' ' | '\t' | '-')
    and [":", "="].any(mark => quotes.split_outside(line, mark).size > 1)
}
