// Reads the address and the title of a well-formed Markdown link, which may be wrapped and may hold
// any bracket. It's strict, since prose that passed for either would be lost.
import ../brackets { find_closing, max_nesting }
import ./verbatim

const angle_ends = ascii_set("<>\n")

// Returns the size of the address that `text` starts with, which may have template tags in it.
fn address_size(text: Str) -> Size? {
  if text.strip_prefix("<") is some(inside) {
    end = try inside.find_in(angle_ends)
    return if inside[end] == '>' { end + 2 } else { none }
  }

  var at: Size = 0, depth = 0
  while text.get(at) is some(byte) and not byte.is_space() and depth <= max_nesting {
    if byte == ')' and depth == 0 { break }
    if byte == '(' { depth += 1 }
    if byte == ')' { depth -= 1 }
    if byte == '{' and text.get(at + 1) is some('{' | '%') {
      close = if text[at + 1] == '{' { `}}` } else { `%}` }
      at += try text[at..].cut('\n').0.find_bytes(close)
    }

    at += 1
  }

  if depth == 0 and at > 0 { at } else { none }
}

const round_brackets = ascii_set("()")

// Returns the size of the title that `text` starts with, in quotes or in round brackets.
fn title_size(text: Str) -> Size? {
  end = match text.get(0) {
    some('"') => try text[1..].find('"')
    some('\'') => try text[1..].find('\'')
    some('(') => try text[1..].find_in(round_brackets)
    else => return none
  }

  title = text[..end + 2]
  is_cut = title.ends_with("(") or title.split('\n').any(line => verbatim.unquoted(line).is_empty())
  if is_cut { none } else { title.size }
}

// Returns what follows the ")" that `text` has next, with or without a space and a title first.
fn after_closing(text: Str) -> Str? {
  rest = text.trim_start()
  size = if rest.size < text.size { title_size(rest) else 0 } else { 0 }
  rest[size..].trim_start().strip_prefix(")")
}

// Returns the size of the `(address "title")` that `text` starts with. The address may be gone, if
// it was a template tag.
fn well_formed_size(text: Str) -> Size? {
  inside = try text.strip_prefix("(")
  address = inside.trim_start()
  after = after_closing(inside) else try after_closing(address[(try address_size(address))..])
  text.size - after.size
}

// Returns the name in a line such as `[name]: address`.
pub fn defined_name(line: Str) -> Str? {
  (name, rest) = (try line.strip_prefix("[")).cut(']')
  address = try rest?.strip_prefix(":")
  if is_address(address) and not address.is_blank() and not name.starts_with("^") {
    name
  } else {
    none
  }
}

const spaces = ascii_set(" \n")

// An address may have a title after it, but other words make it prose, as in "[sic](or so I say)".
fn is_address(text: Str) -> Bool {
  address = text.trim()
  rest = address[(address.find_in(spaces) else return true)..]
  address[0] is '<' | '/' or rest.trim().get(0) is some('"' | '\'' | '(')
}

pub fn inline_size(text: Str, is_picture: Bool) -> Size? {
  if well_formed_size(text) is some(size) { return size }

  // Some that aren't well formed are plain enough, such as a picture with a space in its address.
  size = (try find_closing(text, ')')) + 1
  if is_picture or is_address(text[1..size - 1]) { size } else { none }
}

const blanks = ascii_set(" \t")
const quote_marks = ascii_set(" \t>")

// Skips spaces, and at most one line break.
fn after_gap(text: Str, is_quoted: Bool) -> Str {
  rest = text[text.skip(0, blanks)..]
  below = rest.strip_prefix("\n") else return rest
  below[below.skip(0, if is_quoted { quote_marks } else { blanks })..]
}

fn after_line_end(text: Str) -> Str? { text[text.skip(0, blanks)..].strip_prefix("\n") }

// Below "[name]:", a line of these is a heading's or a rule's, and no address.
const block_marks = ascii_set("-=*_#")

// Reads the `[name]: address "title"` that `text` starts with, as one line and its size in `text`.
fn definition(text: Str) -> (Text, Size)? {
  line = text.cut('\n').0
  (name, rest) = (try verbatim.unquoted(line).strip_prefix("[")).cut(']')
  if rest?.get(0) != some(':') or name.starts_with("^") { return none }

  head = line[..line.find_or_end(']') + 2]
  is_quoted = head.trim_start().starts_with(">")
  from_address = after_gap(text[head.size..], is_quoted)
  address = from_address[..try address_size(from_address)]
  if address.starts_with(">") or address.trim_chars(block_marks).is_empty() { return none }

  // The slash is what's left of the address once its template tags are gone.
  start = "{head} {if address.starts_with("\{") { "/" } else { "" }}{address}"
  from_title = after_gap(from_address[address.size..], is_quoted)
  if title_size(from_title) is some(size) and after_line_end(from_title[size..]) is some(after) {
    return ("{start} {from_title[..size].replace("\n", " ")}", text.size - after.size)
  }

  (start, text.size - (try after_line_end(from_address[address.size..])).size)
}

// Puts each definition on one line.
pub fn unwrap_definitions(source: Str) -> Text {
  var done = "", rest = source
  while rest.find('\n') is some(end) {
    line = rest[..end]
    scope = if verbatim.has_code_indent(line) { rest[..end + 1] } else { rest }
    (unwrapped, size) = definition(scope) else (line, end + 1)
    done.add("{unwrapped}\n")
    rest = rest[size..]
  }

  done + rest
}
