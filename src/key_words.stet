// Finds the words of each post that a retelling can be made of.
import bitset { BitSet }
import ./boilerplate
import ./document { Document }
import ./uncommon
import ./words { Span, Vocabulary, Word }

const max_uses = 50

// A word is a key word of two posts if each of them has it here.
pub type KeyWords {
  // All of the post's words.
  pub readonly words: List<Word>,
  is_ignored: List<Bool>,
  // Where each key word is used outside ignored text, in order.
  pub readonly places: Map<Word, List<Size>>,
  // The keys of `places`, which are several times quicker to look up here.
  numbers: BitSet,
}
  claim @is_ignored.size == @words.size
  claim every word: Word { @numbers.has(Int(word)) == @places.has(word) }
  claim every word, found in @places {
    rises(found) and every at in found {
      at < @words.size and @words[at] == word and not @is_ignored[at]
    }
  }

  claim every at, word in @words {
    if @places.get(word) is some(found) { @is_ignored[at] or found.has(at) }
  }

pub spec fn rises(places: [Size]) -> Bool {
  every later in 0..places.size {
    every earlier in 0..later { places[earlier] < places[later] }
  }
}

spec fn is_ruled_out(word: Word, documents: [Document], vocabulary: Vocabulary) -> Bool {
  vocabulary.spellings.get(Int(word)) is some(spelling)
    and (uncommon.is_in_most_posts(word, documents)
      or uncommon.everyday.has(spelling)
      or every byte in spelling.bytes { byte is '0'..='9' })
}

pub spec fn KeyWords.are_of(
  self,
  text: Document,
  documents: [Document],
  vocabulary: Vocabulary,
) -> Bool {
  @words == text.words and @is_ignored == text.is_ignored and every word in text.words {
    @has(word)
      == (text.words.count_of(word) <= 50 and not is_ruled_out(word, documents, vocabulary))
  }
}

fn KeyWords.new(text: [Word], is_ignored: [Bool], ruled_out: Set<Word>) -> KeyWords {
  require is_ignored.size == text.size
  claim result.words == text and result.is_ignored == is_ignored
  claim every word in text {
    result.has(word) == (text.count_of(word) <= 50 and not ruled_out.has(word))
  }

  var places = Map<Word, List<Size>>()
  for at, word in text {
    invariant every each, found in places {
      not ruled_out.has(each)
        and rises(found)
        and every place in found { place < at and text[place] == each }
    }

    invariant every each: Word {
      ruled_out.has(each) or (places.get(each)?.size else 0) == text[..at].count_of(each)
    }

    invariant every done in 0..at {
      ruled_out.has(text[done]) or (places.get(text[done]) is some(found) and found.has(done))
    }

    if not ruled_out.has(word) { places.get_or_insert(word, []).push(at) }
  }

  // Ignored uses count toward the limit, so they're dropped after it.
  places.retain((_, found) => found.size <= max_uses)
  spec all_uses = places
  for _, edit found in places {
    invariant every word: Word { places.has(word) == all_uses.has(word) }
    invariant every word, kept in places {
      rises(kept) and every at in kept {
        at < text.size and text[at] == word and (_rest.has(word) or not is_ignored[at])
      }
    }

    invariant every at, word in text {
      if places.get(word) is some(kept) { is_ignored[at] or kept.has(at) }
    }

    found.retain(at => not is_ignored[at])
  }

  var numbers = BitSet.new()
  for word, _ in places { numbers.add(u32(word)) }
  KeyWords { words: text, is_ignored, places, numbers }
}

pub fn KeyWords.has(self, word: Word) -> Bool { @numbers.has(Int(word)) }

pub fn KeyWords.has_at(self, at: Size) -> Bool { @has(@words[at]) and not @is_ignored[at] }

pub fn KeyWords.whole(self) -> Span { Span { start: 0, end: @words.size } }

pub fn of_each(documents: [Document], vocabulary: Vocabulary) -> List<KeyWords> {
  claim result.size == documents.size
  claim every id, keys in result { keys.are_of(documents[id], documents, vocabulary) }

  counts = uncommon.post_counts(documents)
  post_count = documents.count(text => not text.post.is_draft)
  var ruled_out = Set<Word>()
  for number, spelling in vocabulary.spellings {
    invariant every each: Word {
      ruled_out.has(each) == (Int(each) < number and is_ruled_out(each, documents, vocabulary))
    }

    word = Word(u32(number))
    if uncommon.is_dull(spelling) or boilerplate.is_most(counts.get(word) else 0, post_count) {
      ruled_out.add(word)
    }
  }

  documents.map(text => KeyWords.new(text.words, text.is_ignored, ruled_out))
}
