// Finds each post's uncommon words.
import ./boilerplate
import ./document { Document }
import ./tally
import ./words { Vocabulary, Word }

// A word is uncommon if it's in at most one post in fifty, or in a small folder, in three posts.
fn is_uncommon(count: Int, post_count: Size) -> Bool {
  count <= max(3, post_count / 50) and not boilerplate.is_most(count, post_count)
}

spec fn posts_with(word: Word, documents: [Document]) -> Int {
  documents.count(text => not text.post.is_draft and text.words.has(word))
}

pub spec fn is_in_most_posts(word: Word, documents: [Document]) -> Bool {
  count = posts_with(word, documents)
  count >= 2 and 2 * count > documents.count(text => not text.post.is_draft)
}

pub spec fn is_uncommon_in(word: Word, documents: [Document], vocabulary: Vocabulary) -> Bool {
  count = posts_with(word, documents)
  (count <= 3 or 50 * count <= documents.count(text => not text.post.is_draft))
    and not is_in_most_posts(word, documents)
    and vocabulary.spellings.get(Int(word)) is some(spelling)
    and not everyday.has(spelling)
    and any byte in spelling.bytes { byte is not '0'..='9' }
}

pub spec fn has_no_repeats(found: [Word]) -> Bool {
  every later in 0..found.size {
    every earlier in 0..later { found[earlier] != found[later] }
  }
}

pub fn post_counts(documents: [Document]) -> Map<Word, Int> {
  claim every word: Word { (result.get(word) else 0) == posts_with(word, documents) }

  var counts = Map<Word, Int>()
  for text in documents {
    if not text.post.is_draft { tally.add_each(edit counts, Set.of(text.words)) }
  }

  counts
}

// Returns a list for each document, with its rarest words first.
pub fn words_of(documents: [Document], vocabulary: Vocabulary) -> List<List<Word>> {
  claim result.size == documents.size
  claim every found in result {
    every word in found { not is_in_most_posts(word, documents) }
  }

  claim every id, found in result {
    every word in found { documents[id].words.has(word) }
  }

  claim every found in result { has_no_repeats(found) }
  claim every id, found in result {
    every word in documents[id].words {
      found.has(word)
        == (documents[id].has_unignored(word) and is_uncommon_in(word, documents, vocabulary))
    }
  }

  counts = post_counts(documents)
  post_count = documents.count(text => not text.post.is_draft)
  documents.map(
    text => text.words_used()
      .keys()
      .filter(
        word => is_uncommon(counts.get(word) else 0, post_count)
          and not is_dull(vocabulary.spelling(word))
      )
      .sorted_by(word => counts.get(word) else 0)
  )
}

const everyday_list: Str = embed "everyday_words.txt"
pub const everyday: Set<Text> = Set.of(everyday_list.words().map(word => copy word))

// In a small folder even "never" may be rare, but it says nothing of a subject. Nor does a number.
pub fn is_dull(spelling: Str) -> Bool {
  everyday.has(spelling) or spelling.bytes.all(byte => byte.is_digit())
}

test "how many posts an uncommon word may be in" {
  expect is_uncommon(12, 624) and not is_uncommon(13, 624)
  expect is_uncommon(3, 6) and not is_uncommon(4, 100)
  expect is_uncommon(1, 1) and not is_uncommon(3, 5)
}
