// The text that a post's readers see, whatever format it was written in.
import html
import unicode

pub data Prose {
  // The heading that the text begins with.
  title: Text? = none,
  // None of these is empty or has a line break.
  paragraphs: List<Text> = [],
}

fn on_one_line(text: Str) -> Text { unicode.words(text).list().join(" ") }

pub fn Prose.add_paragraph(edit self, text: Str) {
  paragraph = on_one_line(text)
  if not paragraph.is_empty() { @paragraphs.push(paragraph) }
}

pub fn Prose.add_heading(edit self, text: Str) {
  if @title is none and @paragraphs.is_empty() and not text.is_blank() {
    @title = on_one_line(text)
  } else {
    @add_paragraph(text)
  }
}

pub fn from_plain_text(source: Str) -> Prose {
  var found = Prose {}
  lines = source.lines()
  for paragraph in lines.split_where(line => line.is_blank()) {
    found.add_paragraph(paragraph.join(" "))
  }

  found
}

fn is_block(element: Str) -> Bool {
  element is "p" | "br" | "hr" | "div" | "li" | "ul" | "ol" | "dl" | "dt" | "dd" | "table" | "tr"
    | "td" | "th" | "caption" | "pre" | "blockquote" | "figure" | "figcaption" | "article"
    | "section" | "aside" | "header" | "footer" | "main" | "nav" | "address" | "center" | "details"
    | "summary" | "form" | "fieldset" | "legend" | "option" | "h1" | "h2" | "h3" | "h4" | "h5"
    | "h6" | "title"
}

pub fn separates_words(element: Str) -> Bool {
  is_block(element) or element is "img" | "svg" | "video" | "audio" | "iframe" | "button" | "input"
}

fn is_hidden(element: Str) -> Bool { element is "script" | "style" | "nav" | "svg" | "template" }

// Reads past the end of an element. One that's never closed ends with the element that it's in.
fn skip_element(edit tokens: html.Tokenizer, element: Str) {
  var open: List<Text> = [element]
  while not open.is_empty() and tokens.next() is some(token) {
    match token {
      :start(tag) if not tag.is_self_closing => open.push(tag.name)
      :end(name) => open.truncate(open.find_last_where(each => each == name) else 0)
      else => {}
    }
  }
}

pub fn from_html(source: Str) -> Prose {
  var found = Prose {}, pending = "", tokens = html.tokenizer(source)
  while tokens.next() is some(token) {
    match token {
      :text(text) => pending.add(text)
      :end("title" | "h1") => found.add_heading(replace(edit pending, ""))
      :start(tag) if is_block(tag.name) => found.add_paragraph(replace(edit pending, ""))
      :end(name) if is_block(name) => found.add_paragraph(replace(edit pending, ""))
      :start(tag) if separates_words(tag.name) => pending.push(' ')
      :end(name) if separates_words(name) => pending.push(' ')
      else => {}
    }

    if token is :start(tag) and is_hidden(tag.name) and not tag.is_self_closing {
      skip_element(edit tokens, tag.name)
    }
  }

  found.add_paragraph(pending)
  found
}
