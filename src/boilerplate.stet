// Finds the text that appears in most posts, such as a sign-off.
import ./runs
import ./tally
import ./words { Word, Wording }

// Every longer run is made of runs of this size, so they're the longest that have to be counted.
const phrase_size = 4

type Phrase = List<Word>

pub type Boilerplate { phrases: Set<Phrase> }

// One post isn't most, or a draft could never repeat the only post in a folder.
pub fn is_most(count: Int, post_count: Size) -> Bool { count >= 2 and count > post_count / 2 }

pub spec fn is_in_most(run: [Word], posts: [Wording]) -> Bool {
  count = posts.count(post => runs.contains(post.words, run))
  count >= 2 and 2 * count > posts.size
}

// Returns the parts of a post that are boilerplate if most posts have them. Any prose has "of the",
// so a short run counts only where it stands alone or ends the post, as "Love, Maggie" does.
fn candidates(post: Wording) -> Set<Phrase> {
  claim every run: Phrase {
    if run.size == phrase_size and runs.contains(post.words, run) { result.has(run) }
  }

  var phrases = Set<Phrase>()
  for sentence in post.sentences {
    if sentence.size() < phrase_size { phrases.add(post.words[sentence.start..sentence.end]) }
  }

  for size in 1..phrase_size { phrases.add(post.words.last_items(size)) }
  for at in 0..post.words.size - phrase_size + 1 {
    invariant every before in 0..at { phrases.has(post.words[before..before + phrase_size]) }

    phrases.add(post.words[at..at + phrase_size])
  }

  phrases
}

pub fn Boilerplate.of(posts: [Wording]) -> Boilerplate {
  claim every run: Phrase {
    if run.size == 4 and is_in_most(run, posts) { result.has(run) }
  }

  var counts = Map<Phrase, Int>()
  for at, post in posts {
    invariant every run: Phrase {
      if run.size == phrase_size {
        (counts.get(run) else 0) >= posts[..at].count(each => runs.contains(each.words, run))
      }
    }

    tally.add_each(edit counts, candidates(post))
  }

  counts.retain((_, count) => is_most(count, posts.size))
  Boilerplate { phrases: Set.of(counts.keys()) }
}

pub fn Boilerplate.has(self, run: [Word]) -> Bool { @phrases.has(run) }

pub spec fn Boilerplate.is_marked_in(self, text: [Word], marks: [Bool]) -> Bool {
  marks.size == text.size and every at in 0..text.size - 3 {
    if @phrases.has(text[at..at + 4]) {
      every word in at..at + 4 { marks[word] }
    }
  }
}

// Says of each word in a text whether it's part of some boilerplate.
pub fn Boilerplate.marks(self, text: [Word]) -> List<Bool> {
  claim @is_marked_in(text, result)

  var marks = List<Bool>(), marked_until = 0
  for at in 0..text.size {
    invariant every before in 0..min(at, text.size - 3) {
      if @has(text[before..before + 4]) {
        marked_until >= before + 4 and every word in before..min(before + 4, at) { marks[word] }
      }
    }

    marked_until = max(marked_until, at + @longest_at(text, at))
    marks.push(at < marked_until)
  }

  marks
}

// Returns the size of the longest phrase that starts at this word, or 0.
fn Boilerplate.longest_at(self, text: [Word], at: Size) -> Size {
  claim if at + phrase_size <= text.size and @has(text[at..at + phrase_size]) {
    result == phrase_size
  }

  for size in reverse 1..phrase_size + 1 {
    if at + size <= text.size and @has(text[at..at + size]) { return size }
  }

  0
}
