// Finds the text that the writer has asked to ignore, such as a sign-off that isn't in most posts.
import ./prose
import ./words { Word }

// One such text, as it was typed and as words.
pub data Ignored { typed: Text, words: List<Word> }

// Reads what was typed as a post is read. Otherwise no post would have a sign-off with an address.
pub fn prose_of(typed: Str) -> Text { prose.from_plain_text(typed).paragraphs.join("\n") }

pub fn has_words(typed: Str) -> Bool { not words.tokens(prose_of(typed)).is_empty() }

// Says of each word in a text whether it's in a run that has all of an ignored text's words.
pub fn marks(ignored: [Ignored], text: [Word]) -> List<Bool> {
  var found = List<Bool>(), marked_until = 0
  for at in 0..text.size {
    marked_until = max(marked_until, at + longest_at(ignored, text, at))
    found.push(at < marked_until)
  }

  found
}

// Returns the size of the longest ignored text that starts at this word, or 0.
fn longest_at(ignored: [Ignored], text: [Word], at: Size) -> Size {
  var longest: Size = 0
  for each in ignored {
    if text[at..].starts_with(each.words) { longest = max(longest, each.words.size) }
  }

  longest
}
