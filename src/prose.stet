// The text that a post's readers see, whatever format it was written in.
import ./line_ends { joined_lines, single_spaced }
import ./pasted_addresses { without_addresses }

pub data Prose {
  // The heading that the text begins with.
  title: Text? = none,
  // None of these is empty or has a line break. A short line leaves a `words.sentence_break`.
  paragraphs: List<Text> = [],
  // What an HTML page has in its article:published_time tag, and in its first <time datetime>.
  published_time: Text? = none,
  first_datetime: Text? = none,
}

pub fn Prose.add_paragraph(edit self, text: Str) {
  paragraph = joined_lines(without_addresses(text))
  if not paragraph.is_empty() { @paragraphs.push(paragraph) }
}

pub fn Prose.add_heading(edit self, text: Str) {
  heading = single_spaced(without_addresses(text))
  if @title is none and @paragraphs.is_empty() and not heading.is_empty() {
    @title = heading
  } else {
    @add_paragraph(text)
  }
}
