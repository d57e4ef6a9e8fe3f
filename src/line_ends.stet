// Joins a paragraph's lines, and says which of them end a sentence.
import unicode
import ./words

pub fn single_spaced(text: Str) -> Text { unicode.words(text).list().join(" ") }

// A line with fewer words than this wasn't just wrapped. It may be a sign-off, with a PS below it.
const long_line_words = 4

const emphasis_marks = ascii_set("_*~")

fn ends_with_comma(text: Str) -> Bool {
  bare = text.trim_chars(emphasis_marks)
  [",", "，", "、"].any(comma => bare.ends_with(comma))
}

// Puts a `words.sentence_break` after each short line, and a space after any other.
pub fn joined_lines(text: Str) -> Text {
  var joined = "", ends_sentence = false
  for source_line in text.split('\n') {
    line = single_spaced(source_line)
    if not joined.is_empty() and not line.is_empty() {
      joined.add(if ends_sentence { words.sentence_break } else { " " })
    }

    joined.add(line)
    ends_sentence = words.are_fewer_than(long_line_words, line) and not ends_with_comma(joined)
  }

  joined
}
