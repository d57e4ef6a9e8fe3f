// Finds the words of each post that a retelling can be made of.
import bitset { BitSet }
import ./boilerplate
import ./document { Document }
import ./uncommon
import ./words { Span, Vocabulary, Word }

const max_uses = 50

// A word is a key word of two posts if each of them has it here.
pub type KeyWords {
  // All of the post's words.
  pub readonly words: List<Word>,
  // Where each key word is used, in order.
  pub readonly places: Map<Word, List<Size>>,
  // The keys of `places`, which are several times quicker to look up here.
  numbers: BitSet,
}

fn KeyWords.new(text: [Word], ignored: Set<Word>) -> KeyWords {
  var places = Map<Word, List<Size>>()
  for at, word in text {
    if not ignored.has(word) { places.get_or_insert(word, []).push(at) }
  }

  places.retain((_, found) => found.size <= max_uses)
  var numbers = BitSet.new()
  for word, _ in places { numbers.add(u32(word)) }
  KeyWords { words: text, places, numbers }
}

pub fn KeyWords.has(self, word: Word) -> Bool { @numbers.has(Int(word)) }

pub fn KeyWords.whole(self) -> Span { Span { start: 0, end: @words.size } }

pub fn of_each(documents: [Document], vocabulary: Vocabulary) -> List<KeyWords> {
  counts = uncommon.post_counts(documents)
  post_count = documents.count(text => not text.post.is_draft)
  var ignored = Set<Word>()
  for number, spelling in vocabulary.spellings {
    word = Word(u32(number))
    if uncommon.is_dull(spelling) or boilerplate.is_most(counts.get(word) else 0, post_count) {
      ignored.add(word)
    }
  }

  documents.map(text => KeyWords.new(text.words, ignored))
}
