// Finds the text that the writer has asked to ignore, such as a sign-off that isn't in most posts.
import ./plain_text
import ./runs
import ./words { Word }

// One such text, as it was typed and as words.
pub data Ignored { typed: Text, words: List<Word> }

// Reads what was typed as a post is read. Otherwise no post would have a sign-off with an address.
pub fn prose_of(typed: Str) -> Text { plain_text.read(typed).paragraphs.join("\n") }

pub fn has_words(typed: Str) -> Bool { not words.tokens(prose_of(typed)).is_empty() }

// Says that a word of a text is in a run that has all of an ignored text's words.
pub spec fn covers(ignored: [Ignored], text: [Word], word: Int) -> Bool {
  any each in ignored {
    any start in 0..word + 1 {
      word < start + each.words.size and runs.occurs_at(text, each.words, start)
    }
  }
}

// Says of each word in a text whether it's ignored.
pub fn marks(ignored: [Ignored], text: [Word]) -> List<Bool> {
  claim result.size == text.size
  claim every word, is_marked in result { is_marked == covers(ignored, text, word) }

  var found = List<Bool>(), marked_until = 0
  for at in 0..text.size {
    // `marked_until` is the furthest end of an ignored text that starts before this word.
    invariant every each in ignored {
      every start in 0..at {
        if runs.occurs_at(text, each.words, start) { start + each.words.size <= marked_until }
      }
    }

    invariant every word in at..marked_until { covers(ignored, text, word) }

    marked_until = max(marked_until, at + longest_at(ignored, text, at))
    found.push(at < marked_until)
  }

  found
}

// Returns the size of the longest ignored text that starts at this word, or 0.
fn longest_at(ignored: [Ignored], text: [Word], at: Size) -> Size {
  claim result == 0 or any each in ignored {
    each.words.size == result and runs.occurs_at(text, each.words, at)
  }

  claim every each in ignored {
    if runs.occurs_at(text, each.words, at) { each.words.size <= result }
  }

  var longest: Size = 0
  for each in ignored {
    if text[at..].starts_with(each.words) { longest = max(longest, each.words.size) }
  }

  longest
}
