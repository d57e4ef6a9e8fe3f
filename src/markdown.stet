// Finds the prose in Markdown. Addresses, pictures and tags are left out, since a reader doesn't
// see them, and they would break up a passage or pass for uncommon words. What only looks like one
// of those is kept, since a word that's dropped here can never be found.
import unicode
import ./brackets { find_closing }
import ./markdown/blocks { Block }
import ./markdown/hidden
import ./markdown/tags
import ./markdown/link_settings
import ./markdown/link_targets
import ./prose { Prose }
import ./markdown/verbatim
import ./wordpress

// Returns the name in a line such as `[name]: address`.
pub fn target_name(line: Str) -> Str? {
  (name, rest) = (try line.strip_prefix("[")).cut(']')
  address = try rest?.strip_prefix(":")
  if is_address(address) and not address.is_blank() and not name.starts_with("^") {
    name
  } else {
    none
  }
}

const spaces = ascii_set(" \n")

// An address may have a title after it, but other words make it prose, as in "[sic](or so I say)".
fn is_address(text: Str) -> Bool {
  address = text.trim()
  rest = address[(address.find_in(spaces) else return true)..]
  address[0] is '<' | '/' or rest.trim().get(0) is some('"' | '\'' | '(')
}

fn name_key(name: Str) -> Text { unicode.lower(name.words().list().join(" ")) }

// Returns the size of the `(address)` or `[name]` that `text` starts with.
fn target_size(text: Str, targets: Set<Text>, is_picture: Bool) -> Size? {
  if link_targets.inline_size(text) is some(size) { return size }

  // Some that aren't well formed are plain enough, such as a picture with a space in its address.
  if text.starts_with("(") {
    size = (try find_closing(text, ')')) + 1
    return if is_picture or is_address(text[1..size - 1]) { size } else { none }
  }

  (name, some(_)) = (try text.strip_prefix("[")).cut(']') else return none
  if name.is_empty() or targets.has(name_key(name)) { name.size + 2 } else { none }
}

// Reads the link that `text` starts with, as its label and size. `targets` has the `name_key` of
// each name that the post defines. In an indented block of code, a link needs an address or a
// second pair of brackets, and has no settings.
fn link(text: Str, targets: Set<Text>, is_picture: Bool, is_code: Bool) -> (Str, Int)? {
  close = try find_closing(text, ']')
  (label, target) = (text[1..close], text[close + 1..])

  // A footnote's mark isn't a word.
  if label.starts_with("^") and label.find_in(spaces) is none { return ("", close + 1) }

  var size = close + 1
  if target_size(target, targets, is_picture) is some(more) {
    size += more
  } else {
    // Without its brackets, the number in "bees[1]" would change the word.
    is_citation = label.to_u64() is not none and not is_picture
    if is_code or is_citation or target.starts_with("[") or not targets.has(name_key(label)) {
      return none
    }
  }

  (label, if is_code { size } else { size + link_settings.size_in(text[size..]) })
}

// In "[caption id=1][](/a.jpg)", the empty brackets belong to the link after the caption.
fn starts_link(text: Str, targets: Set<Text>) -> Bool {
  (label, size) = link(text, targets, is_picture: false, is_code: false) else return false
  not text[label.size + 2..size].starts_with("[]") or targets.has(name_key(label))
}

// Replaces each link with its label, and each picture with a space.
fn without_outer_links(source: Str, targets: Set<Text>, is_code: Bool) -> Text {
  var shown = "", rest = source
  while rest.find('[') is some(at) {
    before = rest[..at]
    is_picture = before.ends_with("!") and not rest[at..].starts_with("[^")
    if link(rest[at..], targets, is_picture, is_code) is some((label, size)) {
      shown.add(if is_picture { before.trim_suffix("!") + " " } else { before + label })
      rest = rest[at + size..]
    } else {
      shown.add(rest[..at + 1])
      rest = rest[at + 1..]
    }
  }

  shown + rest
}

// The second pass is for a link around a picture.
fn without_links(source: Str, targets: Set<Text>, is_code: Bool) -> Text {
  without_outer_links(without_outer_links(source, targets, is_code), targets, is_code)
}

fn shown_text(block: Block, targets: Set<Text>) -> Text {
  outside_code = wordpress.without_pictures(
    verbatim.without_escapes(block.prose),
    text => starts_link(text, targets),
  )
  code = without_links(block.code, targets, is_code: true)
  shown = tags.without_tags(code + without_links(outside_code, targets, is_code: false))

  // Jekyll puts a link's or a picture's attributes after it, as in {:target="_blank"}.
  verbatim.decoded(hidden.without_enclosed(shown, `{:`, `}`).replace("*", "").replace("`", ""))
}

pub fn read(source: Str) -> Prose {
  protected = verbatim.protect(hidden.without_imports(source))
  visible = hidden.visible_part(link_targets.unwrap_definitions(protected))
  lines = visible.lines()
  var targets = Set<Text>()
  for line in lines {
    if target_name(verbatim.unquoted(line)) is some(name) { targets.add(name_key(name)) }
  }

  var found = Prose {}
  for block in blocks.split(lines) {
    text = shown_text(block, targets)
    if block.is_heading { found.add_heading(text) } else { found.add_paragraph(text) }
  }

  found
}
