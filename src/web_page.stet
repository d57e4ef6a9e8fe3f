// Finds the prose in an HTML page, and the dates that its tags give.
import html
import ./elements { is_block, players, separates_words }
import ./prose { Prose }
import ./wordpress

fn is_hidden(element: Str) -> Bool {
  players.has(element) or element is "script" | "style" | "nav" | "svg" | "template"
}

// Reads past the end of an element. One that's never closed ends with the element that it's in.
fn skip_element(edit tokens: html.Tokenizer, element: Str) {
  var open: List<Text> = [element]
  while not open.is_empty() and tokens.next() is some(token) {
    match token {
      :start(tag) if not tag.is_self_closing => open.push(tag.name)
      :end(name) => open.truncate(open.find_last_where(each => each == name) else 0)
      else => {}
    }
  }
}

fn note_date(edit found: Prose, tag: html.Tag) {
  if tag.name == "time" and found.first_datetime is none and tag.get("datetime") is some(value) {
    found.first_datetime = value.trim()
  }

  if tag.name == "meta"
      and found.published_time is none
      and ["property", "name"].any(key => tag.get(key) is some("article:published_time"))
      and tag.get("content") is some(value) {
    found.published_time = value.trim()
  }
}

// Returns the paragraph that's been gathered, and starts the next. In HTML, a newline is a space.
fn finish(edit pending: Text) -> Text {
  wordpress.without_pictures(replace(edit pending, "").replace("\n", " "), _ => false)
}

pub fn read(source: Str) -> Prose {
  var found = Prose {}, pending = "", rest = source, tokens = html.tokenizer(source)
  while tokens.next() is some(token) {
    match token {
      :text(text) => pending.add(text)
      :end("title" | "h1") => found.add_heading(finish(edit pending))
      :start(tag) if is_block(tag.name) => found.add_paragraph(finish(edit pending))
      :end(name) if is_block(name) => found.add_paragraph(finish(edit pending))
      :start(tag) if separates_words(tag.name) => pending.push(' ')
      :end(name) if separates_words(name) => pending.push(' ')
      :start(tag) => note_date(edit found, tag)
      else => {}
    }

    if token is :start(tag) and is_hidden(tag.name) {
      if tag.is_self_closing {
        // After XHTML's <script/>, the tokenizer would give the rest of the page as raw text.
        rest = rest[tokens.position..]
        tokens = html.tokenizer(rest)
      } else {
        skip_element(edit tokens, tag.name)
      }
    }
  }

  found.add_paragraph(finish(edit pending))
  found
}
