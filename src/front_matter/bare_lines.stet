// Finds where fields with no fences end, since a line of prose may have a colon too.
import /src/name_bytes
import ./field_names { Field, cut_simple_name, has_any_name, separators }
import ./quotes

type Line =
  | used_field   // It belongs to the fields, and so does each line above it.
  | other_field  // It belongs if the line above it does, as "Author: Maggie" would.
  | doubtful     // It could be prose, so it takes a used field below it to belong.
  | prose

fn classify(line: Str) -> Line {
  if cut_simple_name(line) is some((name, _)) {
    if Field.from_name(name) is not none { return :used_field }

    // A name in quotes may be speech.
    return if quotes.is_opened(line) { :doubtful } else { :other_field }
  }

  is_indented = line.get(0) is some(' ' | '\t') and not line.is_blank()
  if is_indented or has_phrase_as_name(line) { :doubtful } else { :prose }
}

// Takes a name such as "Cover image". With no fence to vouch for it, that's stricter than
// `has_any_name`: it refuses a sentence, and the colon in a time or an address.
fn has_phrase_as_name(line: Str) -> Bool {
  at = line.find_in(separators) else return false
  (name, value) = (line[..at], line[at + 1..])
  is_time = name.bytes.last() is some('0'..='9') and value.get(0) is some('0'..='9')
  has_any_name(line)
    and not name.is_empty()
    and name.bytes.all(byte => name_bytes.plain.has(byte) or byte >= 128 or " .'\"()/&".has(byte))
    and not (name.contains(". ") or is_time or value.starts_with("//"))
}

// Returns the lines at the top that belong to the fields, and the text after them.
pub fn cut(source: Str) -> (List<Str>, Str) {
  var lines = List<Str>(), belonging: Size = 0, rest = source
  while rest.cut('\n') is (line, some(after)) {
    match classify(line) {
      :used_field => belonging = lines.size + 1
      :other_field => if belonging == lines.size { belonging += 1 }
      :doubtful => {}
      :prose => break
    }

    lines.push(line)
    rest = after
  }

  lines.truncate(belonging)
  size = lines.sum(line => line.size + 1)
  (lines, source[size..])
}
