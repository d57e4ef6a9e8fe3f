// Protects the parts of Markdown that are shown as they're written: code, and what follows a
// backslash. Otherwise a "<!--" that's quoted there would hide the prose up to the next comment.
//
// `protect` writes their marks as references, such as "&#60;", which no later pass takes for
// markup. What it writes isn't fit to show until `without_escapes` has taken out the backslashes,
// and `decoded` the references.
import html
import /src/name_bytes

// Returns a line without its indent, or the marks of a block quote.
pub fn line_content(source: Str) -> Str {
  var line = source.trim()
  while line.strip_prefix(">") is some(quoted) { line = quoted.trim() }
  line
}

pub fn has_code_indent(line: Str) -> Bool { line.starts_with("    ") or line.starts_with("\t") }

// Returns the backticks or tildes of a line that opens or closes a block of code. A line such as
// "~~~ The end ~~~" does neither.
fn fence_of(line: Str) -> Str? {
  mark = try line.get(0)
  size = line.bytes.find_where(byte => byte != mark) else line.size
  if mark is '`' | '~' and size >= 3 and not line.bytes[size..].has(mark) {
    line[..size]
  } else {
    none
  }
}

fn closes(line: Str, opening: Str) -> Bool {
  line.starts_with(opening) and fence_of(line) == some(line)
}

fn reference(char: Char) -> Text { "&#{Int(char)};" }

// Writes the characters that could make some markup as references.
fn inert(text: Str) -> Text {
  var done = ""
  for char in text.chars {
    if char is '&' | '<' | '>' | '[' | ']' | '{' | '}' | '\\' {
      done.add(reference(char))
    } else {
      done.push_char(char)
    }
  }

  done
}

// Returns where the code that `text` starts with ends. As many backticks close it as opened it.
fn code_end(text: Str) -> Size {
  opening = text.skip(0, "`")
  var at = opening
  while text[at..].find('`') is some(distance) {
    start = at + distance
    at = text.skip(start, "`")
    if at - start == opening { return at }
  }

  opening
}

const starters = ascii_set("`\\")

fn is_punctuation(byte: u8) -> Bool {
  byte is '!'..='~' and not byte.is_letter() and not byte.is_digit()
}

// Protects the code or the backslash that `text` starts with, and also returns its size. A
// backslash that may not be shown is left for `without_escapes`, as it may be in an indented block.
fn protect_start(text: Str) -> (Text, Size) {
  if text[0] == '`' {
    size = code_end(text)
    return (inert(text[..size]), size)
  }

  match text.get(1) {
    some(mark) if is_punctuation(mark) => ("\\{reference(Char(mark))}", 2)
    some('\n') => ("\\", 1)
    else => (reference('\\'), 1)
  }
}

fn protect_paragraph(source: Str) -> Text {
  var done = "", rest = source
  while rest.find_in(starters) is some(at) {
    (protected, size) = protect_start(rest[at..])
    done.add(rest[..at] + protected)
    rest = rest[at + size..]
  }

  done + rest
}

// Drops the backslashes that aren't shown from a protected paragraph. One at its end breaks no
// line.
pub fn without_escapes(paragraph: Str) -> Text {
  paragraph.replace(`\&`, "&").replace("\\\n", "\n")
}

// Also turns each fence into a blank line.
pub fn protect(source: Str) -> Text {
  var done = "", paragraph = "", open_fence: Str? = none
  lines = source.lines()
  for at, source_line in lines {
    line = line_content(source_line)
    fence = fence_of(line)
    if open_fence is some(opening) {
      if closes(line, opening) { open_fence = none } else { done.add(inert(line)) }

      done.push('\n')
    } else if fence is none and not line.is_empty() {
      paragraph.add("{source_line}\n")
    } else {
      done.add("{protect_paragraph(replace(edit paragraph, ""))}\n")

      // A fence that's never closed is more likely an ornament between two parts of the post.
      if fence is some(opening)
          and lines[at + 1..].any(later => closes(line_content(later), opening)) {
        open_fence = fence
      }
    }
  }

  done + protect_paragraph(paragraph)
}

// Decodes the references that `protect` wrote, and the writer's own. Unlike HTML, Markdown needs a
// reference's semicolon, so "this&not that" has none.
pub fn decoded(source: Str) -> Text {
  (before, some(rest)) = source.cut('&') else return source
  parts = rest.split('&').map(part => {
    name = part.trim_prefix("#")
    if name.get(name.skip(0, name_bytes.in_tag)) == some(';') {
      html.unescape("&{part}")
    } else {
      "&{part}"
    }
  })

  before + parts.join("")
}
