// The text that a post's readers see, whatever format it was written in.
import html
import unicode
import ./wordpress
import ./words

pub data Prose {
  // The heading that the text begins with.
  title: Text? = none,
  // None of these is empty or has a line break. A short line leaves a `words.sentence_break`.
  paragraphs: List<Text> = [],
  // What an HTML page has in its article:published_time tag, and in its first <time datetime>.
  published_time: Text? = none,
  first_datetime: Text? = none,
}

fn on_one_line(text: Str) -> Text { unicode.words(text).list().join(" ") }

const address_starts: [Str; 3] = ["http://", "https://", "www."]

const address_bytes =
  ascii_set_where(byte => byte is '!'..='~' and byte is not '"' | '<' | '>' | '|')

const closing_marks = ascii_set(".,;:!?)]'")

fn starts_address(text: Str, at: Size) -> Bool {
  if text.get(at - 1) is some(before) and before.is_letter() { return false }
  address_starts.any(
    start => text.bytes[at..].first_items(start.size).equals_no_case_ascii(start)
      and text.get(at + start.size) is some('a'..='z' | 'A'..='Z' | '0'..='9')
  )
}

// Returns the size of the address that `text` starts with. It ends at a bracket that it didn't
// open.
fn address_size(text: Str) -> Size {
  var open_counts = [0; 3]
  for at, byte in text.bytes {
    if not address_bytes.has(byte) { return at }
    if "([\{".find(byte) is some(kind) { open_counts[kind] += 1 }
    if ")]}".find(byte) is some(kind) {
      if open_counts[kind] == 0 { return at }
      open_counts[kind] -= 1
    }
  }

  text.size
}

// One web address has enough words to pass for a passage. The punctuation after it is kept.
fn without_addresses(text: Str) -> Text {
  var shown = "", kept_from: Size = 0
  for at, byte in text.bytes {
    if at < kept_from or byte is not 'h' | 'H' | 'w' | 'W' or not starts_address(text, at) {
      continue
    }

    shown.add(text[kept_from..at])
    kept_from = at + address_size(text[at..])
    while closing_marks.has(text[kept_from - 1]) { kept_from -= 1 }
  }

  shown + text[kept_from..]
}

// A line with fewer words than this wasn't just wrapped. It may be a sign-off, with a PS below it.
const long_line_words = 4

const emphasis_marks = ascii_set("_*~")

fn ends_with_comma(text: Str) -> Bool {
  bare = text.trim_chars(emphasis_marks)
  [",", "，", "、"].any(comma => bare.ends_with(comma))
}

fn joined_lines(text: Str) -> Text {
  var joined = "", ends_sentence = false
  for source_line in text.split('\n') {
    line = on_one_line(source_line)
    if not joined.is_empty() and not line.is_empty() {
      joined.add(if ends_sentence { words.sentence_break } else { " " })
    }

    joined.add(line)
    ends_sentence = words.are_fewer_than(long_line_words, line) and not ends_with_comma(joined)
  }

  joined
}

pub fn Prose.add_paragraph(edit self, text: Str) {
  paragraph = joined_lines(without_addresses(text))
  if not paragraph.is_empty() { @paragraphs.push(paragraph) }
}

pub fn Prose.add_heading(edit self, text: Str) {
  heading = on_one_line(without_addresses(text))
  if @title is none and @paragraphs.is_empty() and not heading.is_empty() {
    @title = heading
  } else {
    @add_paragraph(text)
  }
}

pub fn from_plain_text(source: Str) -> Prose {
  var found = Prose {}
  lines = source.lines()
  for paragraph in lines.split_where(line => line.is_blank()) {
    found.add_paragraph(paragraph.join("\n"))
  }

  found
}

fn is_block(element: Str) -> Bool {
  element is "p" | "br" | "hr" | "div" | "li" | "ul" | "ol" | "dl" | "dt" | "dd" | "table" | "tr"
    | "td" | "th" | "caption" | "pre" | "blockquote" | "figure" | "figcaption" | "article"
    | "section" | "aside" | "header" | "footer" | "main" | "nav" | "address" | "center" | "details"
    | "summary" | "form" | "fieldset" | "legend" | "option" | "h1" | "h2" | "h3" | "h4" | "h5"
    | "h6" | "title"
}

pub fn separates_words(element: Str) -> Bool {
  is_block(element) or element is "img" | "svg" | "video" | "audio" | "iframe" | "button" | "input"
}

// What's inside a frame or a player is only for browsers that can't show it.
fn is_hidden(element: Str) -> Bool {
  element is "script" | "style" | "nav" | "svg" | "template" | "iframe" | "video" | "audio"
}

// Reads past the end of an element. One that's never closed ends with the element that it's in.
fn skip_element(edit tokens: html.Tokenizer, element: Str) {
  var open: List<Text> = [element]
  while not open.is_empty() and tokens.next() is some(token) {
    match token {
      :start(tag) if not tag.is_self_closing => open.push(tag.name)
      :end(name) => open.truncate(open.find_last_where(each => each == name) else 0)
      else => {}
    }
  }
}

fn Prose.note_date(edit self, tag: html.Tag) {
  if tag.name == "time" and @first_datetime is none and tag.get("datetime") is some(value) {
    @first_datetime = value.trim()
  }

  if tag.name == "meta"
      and @published_time is none
      and ["property", "name"].any(key => tag.get(key) is some("article:published_time"))
      and tag.get("content") is some(value) {
    @published_time = value.trim()
  }
}

// Returns the paragraph that's been gathered, and starts the next. In HTML, a newline is a space.
fn finish(edit pending: Text) -> Text {
  wordpress.without_pictures(replace(edit pending, "").replace("\n", " "), _ => false)
}

pub fn from_html(source: Str) -> Prose {
  var found = Prose {}, pending = "", rest = source, tokens = html.tokenizer(source)
  while tokens.next() is some(token) {
    match token {
      :text(text) => pending.add(text)
      :end("title" | "h1") => found.add_heading(finish(edit pending))
      :start(tag) if is_block(tag.name) => found.add_paragraph(finish(edit pending))
      :end(name) if is_block(name) => found.add_paragraph(finish(edit pending))
      :start(tag) if separates_words(tag.name) => pending.push(' ')
      :end(name) if separates_words(name) => pending.push(' ')
      :start(tag) => found.note_date(tag)
      else => {}
    }

    if token is :start(tag) and is_hidden(tag.name) {
      if tag.is_self_closing {
        // After XHTML's <script/>, the tokenizer would give the rest of the page as raw text.
        rest = rest[tokens.position..]
        tokens = html.tokenizer(rest)
      } else {
        skip_element(edit tokens, tag.name)
      }
    }
  }

  found.add_paragraph(finish(edit pending))
  found
}
