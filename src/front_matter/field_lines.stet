// Splits YAML or TOML into lines. A value in quotes or brackets is put on one line, so that no part
// of it can be taken for a field, a table or the closing fence.
import /src/brackets { max_nesting }
import ./comments { is_blank_or_comment }
import ./field_names { separators }
import ./quotes
import ./syntax { Syntax }

const list_marks = ascii_set("[]\{}\"'#\n")

// Reads the list in brackets or the table in braces that `text` starts with, as one line with no
// comments, and also returns what follows.
fn bracketed(text: Str, syntax: Syntax) -> (Text, Str)? {
  if text.get(0) is not some('[' | '{') { return none }
  var value = "", rest = text, depth = 0
  while depth <= max_nesting and rest.find_in(list_marks) is some(at) {
    value.add(rest[..at])
    rest = rest[at..]
    starts_item = value.trim_end().bytes.last() is some('[' | '{' | ',' | ':' | '=')
    if starts_item and quotes.cut_value(rest, syntax) is some((item, after)) {
      value.add(item)
      rest = after
    } else if comments.starts_in_list(value, rest) {
      rest = rest[rest.find_or_end('\n')..]
    } else if rest[0] == '\n' {
      value.push(' ')
      rest = rest.trim_start()
    } else {
      if rest[0] is '[' | '{' { depth += 1 }
      if rest[0] is ']' | '}' { depth -= 1 }
      value.add(rest[..1])
      rest = rest[1..]
      if depth == 0 { return (value, rest) }
    }
  }

  none
}

const indent_bytes = ascii_set(" \t")

// Reads a line whose value, from `start` on, is in quotes or brackets. Only a comment may follow
// that, or "title: 'Tis the season" would run on to the next apostrophe.
fn enclosed_line(text: Str, start: Size, syntax: Syntax) -> (Text, Str)? {
  (value, after) = quotes.cut_value(text[start..], syntax) else try bracketed(text[start..], syntax)
  (line_end, rest) = after.cut('\n')
  if comments.may_follow_value(line_end, syntax) { (text[..start] + value, try rest) } else { none }
}

const lead_bytes = ascii_set(" \t-")

// Returns where the value is in a line that has a name at `start`.
fn after_name(line: Str, start: Size, syntax: Syntax) -> Size? {
  rest = quotes.cut_value(line[start..], syntax)?.1 else line[start..]
  line.skip(line.size - rest.size + (try rest.find_in(separators)) + 1, indent_bytes)
}

// Returns the lines before the closing fence, and the text from there on.
pub fn before_fence(source: Str, syntax: Syntax) -> (List<Text>, Str) {
  var lines = List<Text>(), rest = source

  // Lines with this much indent go on with a YAML value that isn't in quotes, so they open none.
  var wrapped_indent: Int? = none
  while syntax.after_fence(rest) is none and rest.cut('\n') is (line, some(after)) {
    is_wrapped = wrapped_indent is some(indent) and line.skip(0, indent_bytes) >= indent
    if is_wrapped or is_blank_or_comment(line) {
      lines.push(line)
      rest = after
      continue
    }

    start = line.skip(0, lead_bytes)
    value_start = after_name(line, start, syntax) else start
    enclosed = enclosed_line(rest, start, syntax) else enclosed_line(rest, value_start, syntax)
    is_plain = syntax is :yaml and enclosed is none and not is_blank_or_comment(line[value_start..])
    has_name = value_start > start
    wrapped_indent = if not is_plain { none } else if has_name { start + 1 } else { max(start, 1) }

    (whole, next) = enclosed else (line, after)
    lines.push(whole)
    rest = next
  }

  (lines, rest)
}

// Takes off the indent that all of the lines have, apart from comments.
pub fn unindented(lines: [Text]) -> List<Str> {
  indents =
    lines.filter(line => not is_blank_or_comment(line)).map(line => line.skip(0, indent_bytes))
  shared = indents.min() else 0
  lines.map(line => line[min(shared, line.skip(0, indent_bytes))..])
}
