// Decides what's a link's target, and so is left out, and what's prose that looks like one.
// `inline_size` decides for `[label](target)`, and `defined_name` for a line `[name]: target`.
import /src/brackets { after_quotes, find_closing, max_nesting }
import ./verbatim

// Returns the size of the `(target)` that `text` starts with. A well-formed one always counts. Any
// other ends at its closing bracket, and counts if it's a picture's or passes for a target.
pub fn inline_size(text: Str, is_picture: Bool) -> Size? {
  if well_formed_size(text) is some(size) { return size }
  size = (try find_closing(text, ')')) + 1
  if is_picture or passes_for_target(text[1..size - 1]) { size } else { none }
}

// Returns the name that a line defines. It's asked once hidden text is gone, since a comment may
// follow a definition, hide it or stand where its address would be.
pub fn defined_name(line: Str) -> Str? {
  (name, target) = try cut_name(line)
  if not target.is_blank() and passes_for_target(target) { name } else { none }
}

// Splits a line that begins `[name]:`, unless it's a footnote's.
fn cut_name(line: Str) -> (Str, Str)? {
  (name, rest) = (try verbatim.line_content(line).strip_prefix("[")).cut(']')
  if name.starts_with("^") { none } else { (name, try rest?.strip_prefix(":")) }
}

const spaces = ascii_set(" \n")

// Takes one word, a word and a title, or anything that begins as an address does, such as
// "/my first hive". Other words are prose, as in "[sic](or so I say)".
fn passes_for_target(text: Str) -> Bool {
  target = text.trim()
  rest = target[(target.find_in(spaces) else return true)..]
  target[0] is '<' | '/' or rest.trim().get(0) is some('"' | '\'' | '(')
}

const angle_ends = ascii_set("<>\n")

// Returns the size of the address that `text` starts with, which may have template tags in it.
fn address_size(text: Str) -> Size? {
  if text.strip_prefix("<") is some(inside) {
    end = try inside.find_in(angle_ends)
    return if inside[end] == '>' { end + 2 } else { none }
  }

  var at: Size = 0, depth = 0
  while text.get(at) is some(byte) and not byte.is_space() and depth <= max_nesting {
    if byte == ')' and depth == 0 { break }
    if byte == '(' { depth += 1 }
    if byte == ')' { depth -= 1 }
    if byte == '{' and text.get(at + 1) is some('{' | '%') {
      close = if text[at + 1] == '{' { `}}` } else { `%}` }
      at += try text[at..].cut('\n').0.find_bytes(close)
    }

    at += 1
  }

  if depth == 0 and at > 0 { at } else { none }
}

const round_brackets = ascii_set("()")

// Returns the size of the title that `text` starts with, in quotes or in round brackets.
fn title_size(text: Str) -> Size? {
  size = match text.get(0) {
    some('"' | '\'') => text.size - (try after_quotes(text)).size
    some('(') => (try text[1..].find_in(round_brackets)) + 2
    else => return none
  }

  title = text[..size]
  is_cut =
    title.ends_with("(") or title.split('\n').any(line => verbatim.line_content(line).is_empty())
  if is_cut { none } else { size }
}

// Returns what follows the ")" that `text` has next, with or without a space and a title first.
fn after_closing(text: Str) -> Str? {
  rest = text.trim_start()
  size = if rest.size < text.size { title_size(rest) else 0 } else { 0 }
  rest[size..].trim_start().strip_prefix(")")
}

// Returns the size of the well-formed `(address "title")` that `text` starts with, which may be
// wrapped and may hold any bracket. The address may be gone, if it was a template tag.
fn well_formed_size(text: Str) -> Size? {
  inside = try text.strip_prefix("(")
  address = inside.trim_start()
  after = after_closing(inside) else try after_closing(address[(try address_size(address))..])
  text.size - after.size
}

const blanks = ascii_set(" \t")
const quote_marks = ascii_set(" \t>")

// Skips spaces, and at most one line break.
fn after_gap(text: Str, is_quoted: Bool) -> Str {
  rest = text[text.skip(0, blanks)..]
  below = rest.strip_prefix("\n") else return rest
  below[below.skip(0, if is_quoted { quote_marks } else { blanks })..]
}

fn after_line_end(text: Str) -> Str? { text[text.skip(0, blanks)..].strip_prefix("\n") }

// Below "[name]:", a line of these is a heading's or a rule's, and no address.
const block_marks = ascii_set("-=*_#")

// A tag such as {% post_url … %} is about to be hidden, and "[name]:" alone defines nothing. So the
// address gets the start of the path that the tag stands for.
fn kept_from_vanishing(address: Str) -> Text {
  if address.starts_with("\{") { "/{address}" } else { address }
}

// Returns the well-formed `[name]: address "title"` that `text` starts with, on one line, and the
// text below it. This has to be strict, since prose that was joined to the line would be lost.
fn joined_definition(text: Str) -> (Text, Str)? {
  line = text.cut('\n').0
  if cut_name(line) is none { return none }

  head = line[..line.find_or_end(']') + 2]
  is_quoted = head.trim_start().starts_with(">")
  from_address = after_gap(text[head.size..], is_quoted)
  address = from_address[..try address_size(from_address)]
  if address.starts_with(">") or address.trim_chars(block_marks).is_empty() { return none }

  start = "{head} {kept_from_vanishing(address)}"
  from_title = after_gap(from_address[address.size..], is_quoted)
  if title_size(from_title) is some(size) and after_line_end(from_title[size..]) is some(below) {
    return ("{start} {from_title[..size].replace("\n", " ")}", below)
  }

  (start, try after_line_end(from_address[address.size..]))
}

// Puts each definition on one line, for `defined_name`, which reads a line at a time. This only
// finds which lines belong together. It defines no name, and leaves out no word.
pub fn unwrap_definitions(source: Str) -> Text {
  var done = "", rest = source
  while rest.find('\n') is some(end) {
    line = rest[..end]

    // A line of indented code is never joined to the next.
    scope = if verbatim.has_code_indent(line) { rest[..end + 1] } else { rest }
    (unwrapped, below) = joined_definition(scope) else (line, scope[end + 1..])
    done.add("{unwrapped}\n")
    rest = rest[scope.size - below.size..]
  }

  done + rest
}
