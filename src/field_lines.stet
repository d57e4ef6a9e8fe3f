// Splits YAML or TOML into lines. A value in quotes or brackets is put on one line, so that no part
// of it can be taken for a field, a table or the closing fence.
import ./brackets { max_nesting }

pub table Syntax | fence: Str {
  yaml           | "---"
  toml           | "+++"
}

// Returns what follows the closing fence that `text` starts with.
pub fn Syntax.after_fence(self, text: Str) -> Str? {
  if self is :yaml and text.starts_with("...") { text[3..] } else { text.strip_prefix(@fence) }
}

fn on_one_line(text: Str) -> Text {
  if not text.has('\n') { return text }
  text.split('\n').map(line => line.trim()).filter(line => not line.is_empty()).join(" ")
}

// Reads the quoted text that `text` starts with, and also returns what follows. TOML's triple
// quotes become ordinary ones.
fn quoted(text: Str, syntax: Syntax) -> (Text, Str)? {
  if text.get(0) is not some('"' | '\'') { return none }
  is_triple = syntax is :toml and text.starts_with(text[..1].repeat(3))
  quote = text[..if is_triple { 3 } else { 1 }]
  var at = quote.size
  while at < text.size {
    rest = text.bytes[at..]
    is_escape = if quote[0] == '"' {
      rest[0] == '\\'
    } else {
      syntax is :yaml and rest.starts_with("''")
    }

    if is_escape {
      at += 2
    } else if not rest.starts_with(quote) or (is_triple and rest[1..].starts_with(quote)) {
      at += 1
    } else {
      inside = on_one_line(text[quote.size..at])
      value = if is_triple {
        "\"{inside.replace(`\"`, `"`).replace(`"`, `\"`)}\""
      } else {
        "{quote}{inside}{quote}"
      }

      return (value, text[at + quote.size..])
    }
  }

  none
}

const list_marks = ascii_set("[]\{}\"'#\n")

// The same for a list in brackets or a table in braces, which loses its comments.
fn bracketed(text: Str, syntax: Syntax) -> (Text, Str)? {
  if text.get(0) is not some('[' | '{') { return none }
  var value = "", rest = text, depth = 0
  while depth <= max_nesting and rest.find_in(list_marks) is some(at) {
    value.add(rest[..at])
    rest = rest[at..]
    starts_item = value.trim_end().bytes.last() is some('[' | '{' | ',' | ':' | '=')
    if starts_item and quoted(rest, syntax) is some((item, after)) {
      value.add(item)
      rest = after
    } else if rest[0] == '#' and value.ends_with(" ") {
      rest = rest[rest.find_or_end('\n')..]
    } else if rest[0] == '\n' {
      value.push(' ')
      rest = rest.trim_start()
    } else {
      if rest[0] is '[' | '{' { depth += 1 }
      if rest[0] is ']' | '}' { depth -= 1 }
      value.add(rest[..1])
      rest = rest[1..]
      if depth == 0 { return (value, rest) }
    }
  }

  none
}

fn is_blank_or_comment(text: Str) -> Bool { text.trim_start().get(0) is none | some('#') }

const indent_bytes = ascii_set(" \t")

// Reads a line whose value, from `start` on, is in quotes or brackets. Only a comment may follow
// that, or "title: 'Tis the season" would run on to the next apostrophe.
fn enclosed_line(text: Str, start: Size, syntax: Syntax) -> (Text, Str)? {
  (value, after) = quoted(text[start..], syntax) else try bracketed(text[start..], syntax)
  (line_end, rest) = after.cut('\n')

  // In YAML, a comment needs a space first, so the quote in `color: "#fff"` closes nothing.
  if syntax is :yaml and line_end.starts_with("#") { return none }
  if is_blank_or_comment(line_end) { (text[..start] + value, try rest) } else { none }
}

const lead_bytes = ascii_set(" \t-")

pub const separators = ascii_set(":=")

// Returns where the value is in a line that has a name at `start`.
fn after_name(line: Str, start: Size, syntax: Syntax) -> Size? {
  rest = quoted(line[start..], syntax)?.1 else line[start..]
  line.skip(line.size - rest.size + (try rest.find_in(separators)) + 1, indent_bytes)
}

// Returns the lines before the closing fence, and the text from there on.
pub fn before_fence(source: Str, syntax: Syntax) -> (List<Text>, Str) {
  var lines = List<Text>(), rest = source

  // Lines with this much indent go on with a YAML value that isn't in quotes, so they open none.
  var wrapped_indent: Int? = none
  while syntax.after_fence(rest) is none and rest.cut('\n') is (line, some(after)) {
    is_wrapped = wrapped_indent is some(indent) and line.skip(0, indent_bytes) >= indent
    if is_wrapped or is_blank_or_comment(line) {
      lines.push(line)
      rest = after
      continue
    }

    start = line.skip(0, lead_bytes)
    value_start = after_name(line, start, syntax) else start
    enclosed = enclosed_line(rest, start, syntax) else enclosed_line(rest, value_start, syntax)
    is_plain = syntax is :yaml and enclosed is none and not is_blank_or_comment(line[value_start..])
    has_name = value_start > start
    wrapped_indent = if not is_plain { none } else if has_name { start + 1 } else { max(start, 1) }

    (whole, next) = enclosed else (line, after)
    lines.push(whole)
    rest = next
  }

  (lines, rest)
}

// Takes off the indent that all of the lines have, apart from comments.
pub fn unindented(lines: [Text]) -> List<Str> {
  indents =
    lines.filter(line => not is_blank_or_comment(line)).map(line => line.skip(0, indent_bytes))
  shared = indents.min() else 0
  lines.map(line => line[min(shared, line.skip(0, indent_bytes))..])
}
