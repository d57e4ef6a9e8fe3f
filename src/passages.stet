// Finds the passages that two posts share. An index of fingerprints proposes where one may start,
// and the words themselves decide.
part seeds, index, proofs/passages

import ./document { Document, PostId }
import ./words { Span, Word }

// A passage has at least this many words that aren't discounted.
pub const min_words = 8

// The same words in two posts.
pub data Passage { left: Span, right: Span }

// Says that neither a word of the left post, nor the word of the right post that's `shift` places
// later, is discounted.
pub spec fn is_own(left: Document, right: Document, shift: Int, at: Int) -> Bool {
  left.is_discounted.get(at) == some(false) and right.is_discounted.get(at + shift) == some(false)
}

spec fn own_count(left: Document, right: Document, shift: Int, start: Int, end: Int) -> Int {
  decreases end - start
  claim 0 <= result <= max(end - start, 0)

  if end <= start { return 0 }
  own_count(left, right, shift, start, end - 1) + Int(is_own(left, right, shift, end - 1))
}

pub spec fn Passage.shift(self) -> Int { @right.start - @left.start }

pub spec fn is_reuse(left: Document, right: Document, passage: Passage) -> Bool {
  passage.left.end <= min(left.words.size, left.is_discounted.size)
    and passage.right.end <= min(right.words.size, right.is_discounted.size)
    and left.words[passage.left.start..passage.left.end]
      == right.words[passage.right.start..passage.right.end]
    and left.is_discounted[passage.left.start..passage.left.end].count_of(false) >= 8
    and right.is_discounted[passage.right.start..passage.right.end].count_of(false) >= 8
    and own_count(left, right, passage.shift(), passage.left.start, passage.left.end) >= 8
}

spec fn goes_no_earlier(left: Document, right: Document, passage: Passage) -> Bool {
  every at in 0..passage.left.start {
    not (is_own(left, right, passage.shift(), at)
      and matches(left, right, passage.shift(), at, passage.left.start))
  }
}

spec fn goes_no_later(left: Document, right: Document, passage: Passage) -> Bool {
  every at in passage.left.end..left.words.size {
    not (is_own(left, right, passage.shift(), at)
      and matches(left, right, passage.shift(), passage.left.end, at + 1))
  }
}

// Says that the posts share nothing but discounted words just before a passage, or just after it.
pub spec fn is_whole(left: Document, right: Document, passage: Passage) -> Bool {
  goes_no_earlier(left, right, passage) and goes_no_later(left, right, passage)
}

pub spec fn share_a_passage(left: Document, right: Document) -> Bool {
  any passage: Passage { is_reuse(left, right, passage) }
}

spec fn covers(found: [Passage], left: Document, right: Document, passage: Passage) -> Bool {
  found.size > 0 and every at in passage.left.start..passage.left.end {
    if is_own(left, right, passage.shift(), at) {
      any each in found { each.left.start <= at < each.left.end }
    }
  }
}

// Says that every word which the left post reuses, unless it's discounted, is in one of `found`.
pub spec fn covers_all_reuse(found: [Passage], left: Document, right: Document) -> Bool {
  every passage: Passage {
    if is_reuse(left, right, passage) { covers(found, left, right, passage) }
  }
}

pub spec fn matches(left: Document, right: Document, shift: Int, start: Int, end: Int) -> Bool {
  0 <= start <= end <= left.words.size
    and 0 <= start + shift
    and end + shift <= right.words.size
    and every at in start..end { left.words[at] == right.words[at + shift] }
}

pub spec fn marks_agree_in(
  left: Document,
  right: Document,
  start: Int,
  right_start: Int,
  end: Int,
) -> Bool {
  shift = right_start - start
  if not (matches(left, right, shift, start, end)
      and is_own(left, right, shift, start)
      and is_own(left, right, shift, end - 1)) {
    return true
  }

  every at in start..end { left.is_discounted[at] == right.is_discounted[at + shift] }
}

// Says that a shared run has the same discounted words in both posts, unless one is at an end.
pub spec fn marks_agree(left: Document, right: Document) -> Bool {
  every start in 0..left.words.size {
    every right_start in 0..right.words.size {
      every end in 0..left.words.size + 1 { marks_agree_in(left, right, start, right_start, end) }
    }
  }
}

// Returns the longest passage that starts at these two words. Discounted text doesn't interrupt
// one, but it doesn't count toward its size, and is left off its end. Otherwise a story that ends
// with the sign-off couldn't be followed back to a post from before there was a sign-off.
fn passage_at(left: Document, left_start: Size, right: Document, right_start: Size) -> Passage? {
  claim if result is some(passage) {
    is_reuse(left, right, passage) and passage.left.start == left_start
  }

  claim if result is some(passage) { goes_no_later(left, right, passage) }
  claim holds_cores(left, left_start, right, right_start, result?.left.size() else 0)

  spec shift = right_start - left_start
  var size: Size = 0, own_words = 0
  for offset in 0..min(left.words.size - left_start, right.words.size - right_start) {
    invariant size <= offset
    invariant every at in left_start + size..left_start + offset {
      not is_own(left, right, shift, at)
    }

    invariant own_words == own_count(left, right, shift, left_start, left_start + offset)

    invariant own_words == 0
      or (left_start + size <= left.is_discounted.size
        and own_words <= left.is_discounted[left_start..left_start + size].count_of(false))
    invariant own_words == 0
      or (right_start + size <= right.is_discounted.size
        and own_words <= right.is_discounted[right_start..right_start + size].count_of(false))

    (left_at, right_at) = (left_start + offset, right_start + offset)
    if left.words[left_at] != right.words[right_at] { break }
    if not left.is_discounted[left_at] and not right.is_discounted[right_at] {
      own_words += 1
      size = offset + 1
    }
  }

  if own_words < min_words { return none }
  Passage {
    left: Span { start: left_start, end: left_start + size },
    right: Span { start: right_start, end: right_start + size },
  }
}

fn longest_passage(
  left: Document,
  left_start: Size,
  right: Document,
  right_starts: [Size],
) -> Passage? {
  claim if result is some(passage) {
    is_reuse(left, right, passage) and passage.left.start == left_start
  }

  claim if result is some(passage) { goes_no_later(left, right, passage) }
  claim every right_start in right_starts {
    holds_cores(left, left_start, right, right_start, result?.left.size() else 0)
  }

  var longest: Passage? = none
  for right_start in right_starts {
    size = longest?.left.size() else 0

    // A longer one has to match at the next word. This keeps very repetitive text fast.
    next = left.words.get(left_start + size) else break
    if right.words.get(right_start + size) != some(next) { continue }

    if passage_at(left, left_start, right, right_start) is some(passage)
        and passage.left.size() > size {
      longest = passage
    }
  }

  longest
}

// Moves a passage's start back over all else that the posts share there.
fn extended_back(left: Document, right: Document, passage: Passage) -> Passage {
  proved require is_reuse(left, right, passage), goes_no_later(left, right, passage)
  claim is_reuse(left, right, result) and is_whole(left, right, result)
  claim result.left.start <= passage.left.start and result.left.end == passage.left.end

  spec shift = passage.shift()
  (left_start, right_start) = (passage.left.start, passage.right.start)
  var added: Size = 0
  for distance in 1..min(left_start, right_start) + 1 {
    invariant added < distance
    invariant every at in left_start - distance + 1..left_start - added {
      not is_own(left, right, shift, at)
    }

    (left_at, right_at) = (left_start - distance, right_start - distance)
    if left.words[left_at] != right.words[right_at] { break }
    if not left.is_discounted[left_at] and not right.is_discounted[right_at] { added = distance }
  }

  proof own_count_grows(left, right, shift, left_start - added, left_start, passage.left.end)
  Passage {
    left: Span { start: left_start - added, end: passage.left.end },
    right: Span { start: right_start - added, end: passage.right.end },
  }
}

// Returns the first word from which too little of this passage is left to make another. Any that
// starts there or later has to go past its end.
fn first_overlapping_start(text: Document, passage: Span) -> Size {
  require passage.end <= text.words.size
  claim passage.start < result <= passage.end
  claim text.is_discounted[result - 1..passage.end].count_of(false) == 8

  var own_words = 0
  for at in reverse passage.start..passage.end {
    invariant own_words == text.is_discounted[at..passage.end].count_of(false)

    if not text.is_discounted[at] { own_words += 1 }
    if own_words == min_words { return at + 1 }
  }

  panic("a passage has enough words of its own")
}
