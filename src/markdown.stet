// Finds the prose in Markdown. Addresses, pictures and tags are left out, since a reader doesn't
// see them, and they would break up a passage or pass for uncommon words.
import html
import ./prose { Prose }

type Line = blank | underline | heading(Str) | item(Str) | continuation(Str)

fn classify(source: Str) -> Line {
  var line = source.trim()
  while line.strip_prefix(">") is some(quoted) { line = quoted.trim() }

  (marker, rest) = line.cut(' ')
  is_link_target =
    marker.starts_with("[") and marker.ends_with("]:") and not marker.starts_with("[^")
  if is_link_target or line.starts_with("```") or line.starts_with("~~~") { return :blank }
  if line.bytes.all(byte => byte is '-' | '*' | '_' | ' ') { return :blank }
  if line.bytes.all(byte => byte == '=') { return :underline }

  text = rest else return :continuation(line)
  if marker.bytes.all(byte => byte == '#') { return :heading(text.trim_suffix(" {marker}")) }
  if is_list_marker(marker) { :item(text) } else { :continuation(line) }
}

// A wrapped line that begins "1984. " has a year there, and not the number of an item.
fn is_list_marker(marker: Str) -> Bool {
  if marker is "-" | "*" | "+" { return true }
  number = marker.strip_suffix(".") else return false
  number.size <= 2 and number.to_u64() is not none
}

// Returns the size of the address in parentheses that `text` starts with.
fn address_size(text: Str) -> Int? {
  var depth = 0
  for at, byte in text.bytes {
    if byte == '(' { depth += 1 }
    if byte == ')' { depth -= 1 }
    if depth == 0 { return at + 1 }
  }

  none
}

// Reads the `[label](address)` or `[label][name]` that `text` starts with, as its label and size.
fn link(text: Str) -> (Str, Int)? {
  close = 1 + (try text[1..].find_in(brackets))
  if text[close] != ']' { return none }
  if text[1] == '^' { return ("", close + 1) }  // A footnote's mark isn't a word.
  target = text[close + 1..]
  size = match target.get(0) {
    some('(') => try address_size(target)
    some('[') => (try target.find(']')) + 1
    else => return none
  }

  (text[1..close], close + 1 + size)
}

const brackets = ascii_set("[]")

// Replaces each link with its label, and each picture with nothing.
fn without_links(source: Str) -> Text {
  var shown = "", rest = source
  while rest.find('[') is some(at) {
    before = rest[..at]
    if link(rest[at..]) is some((label, size)) {
      shown.add(if before.ends_with("!") { before.trim_suffix("!") } else { before + label })
      rest = rest[at + size..]
    } else {
      shown.add(rest[..at + 1])
      rest = rest[at + 1..]
    }
  }

  shown + rest
}

// Removes everything from each `open` to the next `close`. One that's never closed is just text.
fn without_enclosed(source: Str, open: Str, close: Str) -> Text {
  var shown = "", rest = source
  while rest.cut_text(open) is (before, some(inside))
      and inside.cut_text(close) is (_, some(after)) {
    shown.add(before)
    rest = after
  }

  shown + rest
}

fn without_tags(source: Str) -> Text {
  // The tokenizer would drop all that follows a "<" that's never closed, as in "x<y".
  tags_end = (source.find_last('>') else -1) + 1
  var shown = ""
  for token in html.tokenizer(source[..tags_end]) {
    match token {
      :text(text) => shown.add(text)
      :start(tag) => if prose.separates_words(tag.name) { shown.push(' ') }
      :end(name) => if prose.separates_words(name) { shown.push(' ') }
      :comment(_) => {}
    }
  }

  shown + html.unescape(source[tags_end..])
}

fn without_markup(source: Str) -> Text {
  // The second pass is for a link around a picture.
  shown = without_tags(without_links(without_links(source)))
  shown.replace("*", "").replace("`", "")
}

// Comments, and the template tags of Jekyll and Hugo.
const hidden: [(Str, Str); 3] = [("<!--", "-->"), (`{{`, `}}`), (`{%`, `%}`)]

pub fn read(source: Str) -> Prose {
  var visible: Text = source
  for (open, close) in hidden { visible = without_enclosed(visible, open, close) }

  var found = Prose {}, pending = ""
  for source_line in visible.lines() {
    line = classify(source_line)
    if line is :continuation(text) {
      pending.add(" {text}")
      continue
    }

    finished = without_markup(replace(edit pending, ""))
    if line is :underline { found.add_heading(finished) } else { found.add_paragraph(finished) }
    if line is :heading(text) { found.add_heading(without_markup(text)) }
    if line is :item(text) { pending.add(text) }
  }

  found.add_paragraph(without_markup(pending))
  found
}
