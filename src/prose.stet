// The text that a post's readers see, whatever format it was written in.
import html
import unicode

pub data Prose {
  // The heading that the text begins with.
  title: Text? = none,
  // None of these is empty or has a line break.
  paragraphs: List<Text> = [],
}

fn on_one_line(text: Str) -> Text { unicode.words(text).list().join(" ") }

pub fn Prose.add_paragraph(edit self, text: Str) {
  paragraph = on_one_line(text)
  if not paragraph.is_empty() { @paragraphs.push(paragraph) }
}

pub fn Prose.add_heading(edit self, text: Str) {
  if @title is none and @paragraphs.is_empty() and not text.is_blank() {
    @title = on_one_line(text)
  } else {
    @add_paragraph(text)
  }
}

pub fn from_plain_text(source: Str) -> Prose {
  var found = Prose {}
  lines = source.lines()
  for paragraph in lines.split_where(line => line.is_blank()) {
    found.add_paragraph(paragraph.join(" "))
  }

  found
}

// Returns true for an HTML element that separates the words on each side of it.
pub fn is_block(element: Str) -> Bool {
  element is "p" | "br" | "hr" | "div" | "li" | "ul" | "ol" | "dt" | "dd" | "td" | "th" | "pre"
    | "blockquote" | "figcaption" | "article" | "section" | "header" | "footer" | "main" | "h1"
    | "h2" | "h3" | "h4" | "h5" | "h6" | "title"
}

fn is_hidden(element: Str) -> Bool { element is "script" | "style" | "nav" | "svg" | "template" }

pub fn from_html(source: Str) -> Prose {
  var found = Prose {}, pending = "", hidden_depth = 0
  for token in html.tokenizer(source) {
    match token {
      :start(tag) if is_hidden(tag.name) and not tag.is_self_closing => hidden_depth += 1
      :end(name) if is_hidden(name) and hidden_depth > 0 => hidden_depth -= 1
      _ if hidden_depth > 0 => {}
      :text(text) => pending.add(text)
      :end("title" | "h1") => found.add_heading(replace(edit pending, ""))
      :start(tag) if is_block(tag.name) => found.add_paragraph(replace(edit pending, ""))
      :end(name) if is_block(name) => found.add_paragraph(replace(edit pending, ""))
      else => {}
    }
  }

  found.add_paragraph(pending)
  found
}
