// Finds the text that appears in most posts, such as a sign-off.
import ./runs
import ./tally
import ./words { Span, Word, Wording }

// Every longer run is made of runs of this size, so they're the longest that have to be counted.
const phrase_size = 4

type Phrase = List<Word>

pub type Boilerplate {
  // These are boilerplate wherever they turn up.
  phrases: Set<Phrase>,
  // These are boilerplate as a text's last words.
  endings: Set<Phrase>,
}

// One post isn't most, or a draft could never repeat the only post in a folder.
pub fn is_most(count: Int, post_count: Size) -> Bool { count >= 2 and count > post_count / 2 }

pub spec fn ends_with(text: [Word], run: [Word]) -> Bool {
  runs.occurs_at(text, run, text.size - run.size)
}

pub spec fn has_as_sentence(text: [Word], sentences: [Span], run: [Word]) -> Bool {
  any sentence in sentences {
    sentence.end - sentence.start == run.size and runs.occurs_at(text, run, sentence.start)
  }
}

// Says that a post counts toward making a run boilerplate. Any prose has "of the", so a short run
// counts only where it stands alone or ends the post, as "Love, Maggie" does.
pub spec fn has_as_phrase(text: [Word], sentences: [Span], run: [Word]) -> Bool {
  if run.size == 4 { return runs.contains(text, run) }
  run.size < 4 and (ends_with(text, run) or has_as_sentence(text, sentences, run))
}

spec fn are_most(count: Int, posts: [Wording]) -> Bool { count >= 2 and 2 * count > posts.size }

pub spec fn is_ending_of_most(run: [Word], posts: [Wording]) -> Bool {
  1 <= run.size <= 4 and are_most(posts.count(post => ends_with(post.words, run)), posts)
}

pub spec fn is_tail_of(longer: [Word], run: [Word]) -> Bool {
  longer.size == run.size + 1 and longer[1..] == run
}

// Says that a run is only the tail of a longer ending, as "out" is of "on your way out".
pub spec fn is_mere_tail(run: [Word], posts: [Wording]) -> Bool {
  (any longer: Phrase { is_ending_of_most(longer, posts) and is_tail_of(longer, run) })
    and not are_most(posts.count(post => has_as_sentence(post.words, post.sentences, run)), posts)
}

pub spec fn is_phrase_of_most(run: [Word], posts: [Wording]) -> Bool {
  are_most(posts.count(post => has_as_phrase(post.words, post.sentences, run)), posts)
    and not is_mere_tail(run, posts)
}

// Returns the parts of a post that may be boilerplate if most posts have them.
fn candidates(post: Wording) -> Set<Phrase> {
  claim every run: Phrase {
    if run.size > 0 {
      result.has(run) == has_as_phrase(post.words, post.sentences, run)
    }
  }

  var phrases = Set<Phrase>()
  for at, sentence in post.sentences {
    invariant every run in phrases { has_as_phrase(post.words, post.sentences, run) }
    invariant every done in post.sentences[..at] {
      if done.size() < phrase_size {
        done.end <= post.words.size and phrases.has(post.words[done.start..done.end])
      }
    }

    if sentence.size() < phrase_size { phrases.add(post.words[sentence.start..sentence.end]) }
  }

  for size in 1..phrase_size { phrases.add(post.words.last_items(size)) }
  spec short = phrases
  for at in 0..post.words.size - phrase_size + 1 {
    invariant every run in phrases { has_as_phrase(post.words, post.sentences, run) }
    invariant every run in short { phrases.has(run) }
    invariant every before in 0..at { phrases.has(post.words[before..before + phrase_size]) }

    phrases.add(post.words[at..at + phrase_size])
  }

  phrases
}

fn common_candidates(posts: [Wording]) -> Set<Phrase> {
  claim every run: Phrase {
    if run.size > 0 {
      result.has(run)
        == are_most(posts.count(post => has_as_phrase(post.words, post.sentences, run)), posts)
    }
  }

  var counts = Map<Phrase, Int>()
  for at, post in posts {
    invariant every run: Phrase {
      if run.size > 0 {
        (counts.get(run) else 0)
          == posts[..at].count(each => has_as_phrase(each.words, each.sentences, run))
      }
    }

    tally.add_each(edit counts, candidates(post))
  }

  counts.retain((_, count) => is_most(count, posts.size))
  Set.of(counts.keys())
}

fn do_most_end_with(run: [Word], posts: [Wording]) -> Bool {
  claim result == are_most(posts.count(post => ends_with(post.words, run)), posts)

  is_most(posts.count(post => post.words.ends_with(run)), posts.size)
}

fn has_sentence(post: Wording, run: [Word]) -> Bool {
  claim result == has_as_sentence(post.words, post.sentences, run)

  post.sentences.any(sentence => post.words[sentence.start..sentence.end] == run)
}

fn do_most_have_sentence(run: [Word], posts: [Wording]) -> Bool {
  claim result
    == are_most(posts.count(post => has_as_sentence(post.words, post.sentences, run)), posts)

  is_most(posts.count(post => has_sentence(post, run)), posts.size)
}

fn is_tail(run: [Word], endings: Set<Phrase>) -> Bool {
  claim result == any longer: Phrase { endings.has(longer) and is_tail_of(longer, run) }

  endings.any(longer => longer.size == run.size + 1 and longer[1..] == run)
}

pub fn Boilerplate.of(posts: [Wording]) -> Boilerplate {
  claim every run: Phrase {
    if run.size > 0 { result.has(run) == is_phrase_of_most(run, posts) }
  }

  claim every run: Phrase { result.has_ending(run) == is_ending_of_most(run, posts) }

  common = common_candidates(posts)
  endings = common.filter(run => run.size > 0 and do_most_end_with(run, posts))
  prove every run: Phrase { endings.has(run) == is_ending_of_most(run, posts) }

  phrases = common.filter(run => not is_tail(run, endings) or do_most_have_sentence(run, posts))
  Boilerplate { phrases, endings }
}

pub fn Boilerplate.has(self, run: [Word]) -> Bool { @phrases.has(run) }

pub fn Boilerplate.has_ending(self, run: [Word]) -> Bool { @endings.has(run) }

pub spec fn Boilerplate.covers(self, text: [Word], word: Int) -> Bool {
  any start in 0..word + 1 {
    any end in word + 1..text.size + 1 { end - start <= 4 and @marks_run(text, start, end) }
  }
}

spec fn Boilerplate.marks_run(self, text: [Word], start: Int, end: Int) -> Bool {
  require 0 <= start <= end <= text.size

  @phrases.has(text[start..end]) or (end == text.size and @endings.has(text[start..end]))
}

// Says of each word in a text whether it's part of some boilerplate.
pub fn Boilerplate.marks(self, text: [Word]) -> List<Bool> {
  claim result.size == text.size
  claim every word, is_marked in result { is_marked == @covers(text, word) }

  var marks = List<Bool>(), marked_until = 0
  for at in 0..text.size {
    // `marked_until` is the furthest end of a phrase that starts before this word.
    invariant every start in 0..at {
      every end in start + 1..text.size + 1 {
        if end - start <= 4 and @marks_run(text, start, end) { end <= marked_until }
      }
    }

    invariant marked_until <= at or any start in 0..at {
      marked_until - start <= 4 and @marks_run(text, start, marked_until)
    }

    marked_until = max(marked_until, at + @longest_at(text, at))
    marks.push(at < marked_until)
  }

  marks
}

// Returns the size of the longest phrase or ending that starts at this word, or 0.
fn Boilerplate.longest_at(self, text: [Word], at: Size) -> Size {
  claim result == 0
    or (result <= 4 and at + result <= text.size and @marks_run(text, at, at + result))
  claim every end in at + 1..text.size + 1 {
    if end - at <= 4 and @marks_run(text, at, end) { end <= at + result }
  }

  for size in reverse 1..phrase_size + 1 {
    if at + size > text.size { continue }
    run = text[at..at + size]
    if @has(run) or (at + size == text.size and @has_ending(run)) { return size }
  }

  0
}
