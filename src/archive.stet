// All of the posts and the draft, indexed once when the program starts.
part proofs/archive

import ./boilerplate { Boilerplate }
import ./chains { Chain }
import ./document { Document, PostId }
import ./ignoring { Ignored }
import ./key_words { KeyWords }
import ./passages { Passage }
import ./post { Post }
import ./runs
import ./uncommon
import ./words { Span, Token, Vocabulary, Word, Wording }

pub type Archive {
  // The dated posts from oldest to newest, then those with no date, and then the draft.
  pub readonly documents: List<Document>,
  pub readonly vocabulary: Vocabulary,
  pub readonly ignored: List<Ignored>,
  // For each document, with its rarest words first.
  pub readonly uncommon_words: List<List<Word>>,
  pub readonly key_words: List<KeyWords>,
  index: passages.Index,
}
  claim every later in 0..@documents.size {
    every earlier in 0..later {
      may_precede(@documents[earlier].post, @documents[later].post)
    }
  }

  // A document has the number and the place of each word in its text.
  claim every text in @documents { @vocabulary.gives(words.tokens(text.post.text), text.words) }
  claim every text in @documents {
    text.bytes == words.tokens(text.post.text).map(token => token.bytes)
  }

  claim every text in @documents {
    words.are_sentences(words.tokens(text.post.text), text.sentences)
  }

  // A word is ignored if it's in a run that has all of the words of a text to ignore, and only
  // then.
  claim every each in @ignored {
    @vocabulary.gives(words.tokens(ignoring.prose_of(each.typed)), each.words)
  }
  claim every text in @documents { text.ignores_just(@ignored) }

  // A word is discounted if it's ignored, it's in a phrase that most posts have, or its text ends
  // as they do from that word on, and only then.
  claim every text in @documents { has_right_discounts(text, @documents) }

  // Any four words in a row that most posts have are boilerplate, wherever they are.
  claim every text in @documents { marks_common_text(text, @documents) }

  claim @index.is_complete(@documents)

  // A document's uncommon words are its own, and none of them is in most posts.
  claim @uncommon_words.size == @documents.size
  claim every id, found in @uncommon_words {
    every word in found {
      @documents[id].words.has(word) and not uncommon.is_in_most_posts(word, @documents)
    }
  }

  // Each of its uncommon words is listed once.
  claim every found in @uncommon_words { uncommon.has_no_repeats(found) }
  claim every id, found in @uncommon_words {
    every word in @documents[id].words {
      found.has(word)
        == (@documents[id].has_unignored(word)
          and uncommon.is_uncommon_in(word, @documents, @vocabulary))
    }
  }

  claim @key_words.size == @documents.size
  claim every id, keys in @key_words { keys.are_of(@documents[id], @documents, @vocabulary) }

  // A key word counts at each of its uses that isn't ignored.
  claim every id, keys in @key_words {
    every at, word in keys.words {
      keys.has_at(at) == (keys.has(word) and not @documents[id].is_ignored[at])
    }
  }

spec fn may_precede(first: Post, second: Post) -> Bool {
  if first.is_draft or second.is_draft { return second.is_draft }
  later = second.published else return true
  first.published is some(earlier) and not later.is_before(earlier)
}

spec fn is_in_most_posts(run: [Word], documents: [Document]) -> Bool {
  count = documents.count(text => not text.post.is_draft and runs.contains(text.words, run))
  are_most(count, documents)
}

spec fn marks_common_text(text: Document, documents: [Document]) -> Bool {
  text.is_discounted.size == text.words.size and every at in 0..text.words.size - 3 {
    if is_in_most_posts(text.words[at..at + 4], documents) {
      every word in at..at + 4 { text.is_discounted[word] }
    }
  }
}

spec fn are_most(count: Int, documents: [Document]) -> Bool {
  count >= 2 and 2 * count > documents.count(text => not text.post.is_draft)
}

spec fn is_ending_of_most(run: [Word], documents: [Document]) -> Bool {
  count = documents.count(text => not text.post.is_draft and boilerplate.ends_with(text.words, run))
  1 <= run.size <= 4 and are_most(count, documents)
}

spec fn is_mere_tail(run: [Word], documents: [Document]) -> Bool {
  count = documents.count(
    text => not text.post.is_draft and boilerplate.has_as_sentence(text.words, text.sentences, run)
  )
  not are_most(count, documents) and any longer: List<Word> {
    is_ending_of_most(longer, documents) and boilerplate.is_tail_of(longer, run)
  }
}

spec fn is_phrase_of_most(run: [Word], documents: [Document]) -> Bool {
  count = documents.count(
    text => not text.post.is_draft and boilerplate.has_as_phrase(text.words, text.sentences, run)
  )
  are_most(count, documents) and not is_mere_tail(run, documents)
}

spec fn is_boilerplate_run(text: [Word], start: Int, end: Int, documents: [Document]) -> Bool {
  require 0 <= start <= end <= text.size

  is_phrase_of_most(text[start..end], documents)
    or (end == text.size and is_ending_of_most(text[start..end], documents))
}

spec fn has_right_discounts(text: Document, documents: [Document]) -> Bool {
  every word, is_marked in text.is_discounted {
    is_marked
      == (text.is_ignored[word] or any start in 0..word + 1 {
        any end in word + 1..text.words.size + 1 {
          end - start <= 4 and is_boilerplate_run(text.words, start, end, documents)
        }
      })
  }
}

pub fn Archive.new(take posts: List<Post>, to_ignore: [Text] = []) -> Archive {
  // No post is lost or changed.
  claim is_permutation(result.documents.map(text => text.post), old posts)
  claim result.ignored.map(each => each.typed) == to_ignore

  posts.sort_by(
    each => (
      each.is_draft,
      each.published is none,
      each.published?.order() else (0, 0),
      each.name[..],
    )
  )
  var vocabulary = Vocabulary.new()
  ignored = read_ignored(to_ignore, edit vocabulary)
  documents = documents_of(parse_all(posts, edit vocabulary), ignored)

  // The sort is all that moved the posts.
  prove documents.map(text => text.post) == posts

  index = passages.Index.new(documents)
  uncommon_words = uncommon.words_of(documents, vocabulary)
  keys = key_words.of_each(documents, vocabulary)
  Archive { documents, vocabulary, ignored, uncommon_words, key_words: keys, index }
}

fn read_ignored(texts: [Text], edit vocabulary: Vocabulary) -> List<Ignored> {
  claim result.map(each => each.typed) == texts
  claim every each in result {
    vocabulary.gives(words.tokens(ignoring.prose_of(each.typed)), each.words)
  }

  var ignored = List<Ignored>()
  for typed in texts {
    ignored.push(Ignored { typed, words: vocabulary.read(ignoring.prose_of(typed)).words })
  }

  ignored
}

data Parsed { post: Post, wording: Wording }

fn parse_all(posts: [Post], edit vocabulary: Vocabulary) -> List<Parsed> {
  claim result.map(each => each.post) == posts and vocabulary.extends(old vocabulary)
  claim every each in result {
    vocabulary.gives(words.tokens(each.post.text), each.wording.words)
  }

  claim every each in result {
    each.wording.bytes == words.tokens(each.post.text).map(token => token.bytes)
  }

  claim every each in result {
    words.are_sentences(words.tokens(each.post.text), each.wording.sentences)
  }

  var parsed = List<Parsed>()
  for each in posts {
    parsed.push(Parsed { post: each, wording: vocabulary.read(each.text) })
  }

  parsed
}

fn documents_of(parsed: [Parsed], ignored: [Ignored]) -> List<Document> {
  claim result.size == parsed.size
  claim every id, text in result {
    text.post == parsed[id].post
      and text.words == parsed[id].wording.words
      and text.bytes == parsed[id].wording.bytes
      and text.sentences == parsed[id].wording.sentences
  }

  claim every text in result { text.ignores_just(ignored) }
  claim every text in result { has_right_discounts(text, result) }
  claim every text in result { marks_common_text(text, result) }

  published = parsed.filter(each => not each.post.is_draft).map(each => each.wording)
  common = Boilerplate.of(published)
  var documents = List<Document>()
  for each in parsed {
    documents.push(Document.new(each.post, each.wording, common, ignored))
  }

  // The posts that were counted are just the documents that aren't the draft.
  proof counts_agree(parsed, documents)
  proof marks_are_right(common, published, documents)
  prove every text in documents { marks_common_text(text, documents) } by {
    common_text_is_marked(text, documents)
  }

  documents
}

pub fn Archive.post(self, id: PostId) -> read Post { @documents[id].post }

pub fn Archive.draft(self) -> PostId? { @documents.find_last_where(text => text.post.is_draft) }

// Returns the texts to ignore that no post has, and nor does the draft.
pub fn Archive.missing_texts(self) -> Set<Text> {
  claim every typed: Text {
    result.has(typed) == any each in @ignored {
      each.typed == typed and every text in @documents { not runs.contains(text.words, each.words) }
    }
  }

  var missing = Set<Text>()
  for each in @ignored {
    if @documents.all(text => runs.find(text.words, each.words) is none) { missing.add(each.typed) }
  }

  missing
}

pub fn Archive.shared_passages(self, left: PostId, right: PostId) -> List<Passage> {
  require left < @documents.size, right < @documents.size
  claim every passage in result {
    passages.is_reuse(@documents[left], @documents[right], passage)
      and passages.is_whole(@documents[left], @documents[right], passage)
  }

  claim if left != right {
    passages.covers_all_reuse(result, @documents[left], @documents[right])
  }

  proof marks_agree(@documents, @ignored, @documents[left], @documents[right])
  @index.between(@documents, left, right)
}

pub fn Archive.passages_starting_in(self, left: PostId, run: Span, right: PostId) -> List<Passage> {
  require left < @documents.size, right < @documents.size
  claim every passage in result {
    passages.is_reuse(@documents[left], @documents[right], passage)
  }

  @index.starting_in(@documents, left, run, right)
}

// The text that's lit for a passage has the same words in both posts. It begins with the first of
// them, and ends with the last.
pub proof fn lit_text_is_the_same(
  posts: Archive,
  left: Document,
  right: Document,
  passage: Passage,
) {
  require posts.documents.has(left), posts.documents.has(right)
  require passages.is_reuse(left, right, passage)

  spec in_left = words.tokens(left.post.text)[passage.left.start..passage.left.end]
  spec in_right = words.tokens(right.post.text)[passage.right.start..passage.right.end]
  claim in_left.map(token => token.key) == in_right.map(token => token.key)
  claim holds_just(left.bytes_of(passage.left), in_left)
  claim holds_just(right.bytes_of(passage.right), in_right)
}

spec fn holds_just(lit: Span, found: [Token]) -> Bool {
  found.size > 0
    and lit.start == found[0].bytes.start
    and lit.end == found[found.size - 1].bytes.end
}

// Returns the oldest of the posts that share a passage with this one, even if it's newer.
pub fn Archive.oldest_partner(self, id: PostId) -> PostId? {
  require id < @documents.size
  claim passages.is_first_partner(result, @documents, id)

  prove every text in @documents { passages.marks_agree(@documents[id], text) } by {
    marks_agree(@documents, @ignored, @documents[id], text)
  }

  @index.first_partner(@documents, id)
}

pub spec fn Archive.is_distinctive_of_both(self, word: Word, left: PostId, right: PostId) -> Bool {
  left < @documents.size
    and right < @documents.size
    and @documents[left].has_unignored(word)
    and @documents[right].has_unignored(word)
    and uncommon.is_uncommon_in(word, @documents, @vocabulary)
}

// Returns the uncommon words that two posts share, with the rarest first.
pub fn Archive.shared_words(self, left: PostId, right: PostId) -> List<Word> {
  claim every word: Word {
    result.has(word) == @is_distinctive_of_both(word, left, right)
  }

  claim uncommon.has_no_repeats(result)

  in_right = Set.of(@uncommon_words[right])
  @uncommon_words[left].filter(word => in_right.has(word))
}

pub spec fn Archive.is_chain(self, left: PostId, right: PostId, chain: Chain) -> Bool {
  left < @key_words.size
    and right < @key_words.size
    and chains.is_chain(@key_words[left], @key_words[right], chain)
}

pub spec fn Archive.are_chained(self, left: PostId, right: PostId) -> Bool {
  left != right and any chain: Chain { @is_chain(left, right, chain) }
}

// A chain has the same words in both posts' texts, in the same order, and none is in most posts.
pub proof fn key_words_are_the_same(posts: Archive, left: PostId, right: PostId, chain: Chain) {
  require posts.is_chain(left, right, chain)

  spec in_left = words.tokens(posts.documents[left].post.text)
  spec in_right = words.tokens(posts.documents[right].post.text)
  claim every number, at in chain.left { in_left[at].key == in_right[chain.right[number]].key }
  claim every at in 1..chain.left.size {
    chain.left[at - 1] < chain.left[at] and chain.right[at - 1] < chain.right[at]
  }

  claim every at in chain.left {
    not uncommon.is_in_most_posts(posts.documents[left].words[at], posts.documents)
  }
}

// Wherever a post has all of an ignored text's words in a row, they're ignored. None of them counts
// toward a passage there, or is in a chain.
pub proof fn ignored_text_counts_for_nothing(
  posts: Archive,
  unwanted: Ignored,
  id: PostId,
  run: Span,
) {
  require posts.ignored.has(unwanted), id < posts.documents.size

  spec written = words.tokens(posts.documents[id].post.text)
  spec typed = words.tokens(ignoring.prose_of(unwanted.typed))

  require run.end <= written.size, run.size() == typed.size
  require every at, token in typed { written[run.start + at].key == token.key }

  claim every at in run.start..run.end {
    posts.documents[id].is_ignored[at]
      and posts.documents[id].is_discounted[at]
      and not posts.key_words[id].has_at(at)
  }

  prove runs.occurs_at(posts.documents[id].words, unwanted.words, run.start)
}

pub fn Archive.chains(self, left: PostId, right: PostId) -> List<Chain> {
  claim every chain in result { @is_chain(left, right, chain) }
  claim every chain: Chain {
    if @is_chain(left, right, chain) {
      any each in result { each.left.size >= chain.left.size }
    }
  }

  chains.all_in(@key_words[left], @key_words[left].whole(), @key_words[right])
}

pub fn Archive.best_chain(self, left: PostId, run: Span, right: PostId) -> Chain? {
  require left < @documents.size, right < @documents.size
  claim chains.is_longest(result, @key_words[left], run, @key_words[right])

  chains.best(@key_words[left], run, @key_words[right])
}

// Returns the oldest of the posts that have a chain with this one, even if it's newer.
pub fn Archive.oldest_chained(self, id: PostId) -> PostId? {
  claim if result is some(oldest) { @are_chained(id, oldest) }
  claim every other in 0..(result else @documents.size) { not @are_chained(id, other) }

  // It's up to three times as fast with this post on the right, where its places stay in the cache.
  for other, keys in @key_words {
    proof chains_go_both_ways(self, id, other)
    if other != id and @best_chain(other, keys.whole(), id) is not none { return other }
  }

  none
}
