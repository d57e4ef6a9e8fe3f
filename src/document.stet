// A post that's ready to be compared with others.
import ./boilerplate { Boilerplate }
import ./ignoring { Ignored }
import ./post { Post }
import ./words { Span, Word, Wording }

// A position in the list of documents.
pub type PostId = Size

pub type Document {
  pub readonly post: Post,
  pub readonly words: List<Word>,
  pub readonly is_ignored: List<Bool>,
  // A word that's ignored or boilerplate doesn't count toward a passage.
  pub readonly is_discounted: List<Bool>,
  pub readonly bytes: List<Span>,
  pub readonly sentences: ProofOnly<List<Span>>,
}
  claim @is_ignored.size == @words.size and @is_discounted.size == @words.size

pub spec fn Document.ignores_just(self, ignored: [Ignored]) -> Bool {
  every word, is_marked in @is_ignored { is_marked == ignoring.covers(ignored, @words, word) }
}

pub spec fn Document.has_unignored(self, word: Word) -> Bool {
  any at, each in @words { each == word and not @is_ignored[at] }
}

pub fn Document.new(
  take post: Post,
  wording: Wording,
  common: Boilerplate,
  ignored: [Ignored],
) -> Document {
  claim result.post == old post and result.words == wording.words and result.bytes == wording.bytes
  claim result.sentences == wording.sentences
  claim result.ignores_just(ignored)
  claim every word, is_marked in result.is_discounted {
    is_marked == (result.is_ignored[word] or common.covers(result.words, word))
  }

  is_common = common.marks(wording.words)
  is_ignored = ignoring.marks(ignored, wording.words)
  is_discounted = List.filled_by(wording.words.size, at => is_common[at] or is_ignored[at])
  Document {
    post,
    words: wording.words,
    is_ignored,
    is_discounted,
    bytes: wording.bytes,
    sentences: proof_only(wording.sentences),
  }
}

pub fn Document.words_of(self, run: Span) -> [Word] { @words[run.start..run.end] }

// Returns where a run of words is in the post's text.
pub fn Document.bytes_of(self, run: Span) -> Span {
  require run.start < run.end

  Span { start: @bytes[run.start].start, end: @bytes[run.end - 1].end }
}

// Like `bytes_of`, but widened to whole paragraphs.
pub fn Document.paragraphs_around(self, run: Span) -> Span {
  bytes = @bytes_of(run)
  start = if @post.text[..bytes.start].find_last('\n') is some(at) { at + 1 } else { 0 }
  Span { start, end: bytes.end + @post.text[bytes.end..].find_or_end('\n') }
}

// Returns some bytes of the post's text as they're shown. Each keeps its position.
pub fn Document.shown(self, bytes: Span) -> Text {
  @post.text[bytes.start..bytes.end].replace(words.sentence_break, " ")
}

// Returns a run of words as the writer wrote it.
pub fn Document.quote(self, run: Span) -> Text { @shown(@bytes_of(run)).replace("\n", " ") }

// Returns the words that it uses outside ignored text, in the order that they first come.
pub fn Document.words_used(self) -> Set<Word> {
  claim every word: Word { result.has(word) == @has_unignored(word) }
  claim every word in result { @words.has(word) }

  var found = Set<Word>()
  for at, word in @words {
    if not @is_ignored[at] { found.add(word) }
  }

  found
}

// Returns each place where one of these words is used, outside ignored text.
pub fn Document.uses_of(self, wanted: [Word]) -> List<Span> {
  var found = List<Span>()
  for at, word in @words {
    if wanted.has(word) and not @is_ignored[at] { found.push(Span { start: at, end: at + 1 }) }
  }

  found
}

pub fn Document.discounted_runs(self) -> List<Span> {
  var found = List<Span>(), start: Size = 0
  for marks in @is_discounted.chunks_by(is_marked => is_marked) {
    if marks[0] { found.push(Span { start, end: start + marks.size }) }
    start += marks.size
  }

  found
}
