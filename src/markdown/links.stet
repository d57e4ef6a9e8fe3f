// Replaces each link in a block of Markdown with its label, and each picture with a space.
import unicode
import /src/brackets { find_closing }
import ./attributes
import ./link_targets

// The names that a post defines, in lines such as `[name]: address`.
pub type Names { keys: Set<Text> }

fn key_of(name: Str) -> Text { unicode.lower(name.words().list().join(" ")) }

pub fn Names.defined_in(lines: [Str]) -> Names {
  var keys = Set<Text>()
  for line in lines {
    if link_targets.defined_name(line) is some(name) { keys.add(key_of(name)) }
  }

  Names { keys }
}

fn Names.has(self, name: Str) -> Bool { @keys.has(key_of(name)) }

// `size` is that of all its markup, from the first bracket on.
data Link { label: Str, size: Size }

// Reads the `[label]` that `text` starts with, which may or may not be a link's.
fn bracketed(text: Str) -> Link? {
  close = try find_closing(text, ']')
  Link { label: text[1..close], size: close + 1 }
}

const spaces = ascii_set(" \n")

// A footnote's mark isn't a word, so it's read as a link with no label.
fn footnote_mark(start: Link) -> Link? {
  if start.label.starts_with("^") and start.label.find_in(spaces) is none {
    Link { ..start, label: "" }
  } else {
    none
  }
}

// Returns the size of the `(address)` or `[name]` that `text` starts with.
fn target_size(text: Str, is_picture: Bool, names: Names) -> Size? {
  if text.starts_with("(") { return link_targets.inline_size(text, is_picture) }
  (name, some(_)) = (try text.strip_prefix("[")).cut(']') else return none
  if name.is_empty() or names.has(name) { name.size + 2 } else { none }
}

// Says whether a label with no target after it is a link all the same, as `[name]` is.
fn names_its_target(label: Str, after: Str, is_picture: Bool, names: Names) -> Bool {
  // Without its brackets, the number in "bees[1]" would change the word.
  is_citation = label.to_u64() is not none and not is_picture
  not is_citation and not after.starts_with("[") and names.has(label)
}

fn link_in_prose(text: Str, is_picture: Bool, names: Names) -> Link? {
  start = try bracketed(text)
  if footnote_mark(start) is some(mark) { return mark }

  after = text[start.size..]
  target = target_size(after, is_picture, names)
  if target is none and not names_its_target(start.label, after, is_picture, names) { return none }
  size = start.size + (target else 0)
  Link { ..start, size: size + attributes.settings_size(text[size..]) }
}

// An indented block may be prose that the writer indented, so its links are read too. But in code
// `[name]` and braces mean something else, so a link needs its target, and has no settings.
fn link_in_code(text: Str, is_picture: Bool, names: Names) -> Link? {
  start = try bracketed(text)
  if footnote_mark(start) is some(mark) { return mark }
  Link { ..start, size: start.size + (try target_size(text[start.size..], is_picture, names)) }
}

fn without_outer(source: Str, link_at: fn(Str, Bool) -> Link?) -> Text {
  var shown = "", rest = source
  while rest.find('[') is some(at) {
    before = rest[..at]
    is_picture = before.ends_with("!") and not rest[at..].starts_with("[^")
    if link_at(rest[at..], is_picture) is some(link) {
      shown.add(if is_picture { before.trim_suffix("!") + " " } else { before + link.label })
      rest = rest[at + link.size..]
    } else {
      shown.add(rest[..at + 1])
      rest = rest[at + 1..]
    }
  }

  shown + rest
}

// The second pass is for a link around a picture.
fn without_all(source: Str, link_at: fn(Str, Bool) -> Link?) -> Text {
  without_outer(without_outer(source, link_at), link_at)
}

pub fn replaced_in_prose(prose: Str, names: Names) -> Text {
  without_all(prose, (text, is_picture) => link_in_prose(text, is_picture, names))
}

pub fn replaced_in_code(code: Str, names: Names) -> Text {
  without_all(code, (text, is_picture) => link_in_code(text, is_picture, names))
}

// In "[caption id=1][](/a.jpg)", the empty brackets belong to the link after the caption.
pub fn starts_link(text: Str, names: Names) -> Bool {
  Link { label, size } = link_in_prose(text, is_picture: false, names: names) else return false
  not text[label.size + 2..size].starts_with("[]") or names.has(label)
}
