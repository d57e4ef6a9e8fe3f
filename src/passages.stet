// Finds the passages that two posts share. An index of fingerprints proposes where one may start,
// and the words themselves decide.
import ./document { Document, PostId }
import ./words { Span, Word }

// A passage has at least this many words that aren't boilerplate.
pub const min_words = 8

// The same words in two posts.
pub data Passage { left: Span, right: Span }

pub spec fn is_reuse(left: Document, right: Document, passage: Passage) -> Bool {
  passage.left.end <= min(left.words.size, left.is_boilerplate.size)
    and passage.right.end <= min(right.words.size, right.is_boilerplate.size)
    and left.words[passage.left.start..passage.left.end]
      == right.words[passage.right.start..passage.right.end]
    and left.is_boilerplate[passage.left.start..passage.left.end].count_of(false) >= 8
    and right.is_boilerplate[passage.right.start..passage.right.end].count_of(false) >= 8
}

// Returns the longest passage that starts at these two words. Boilerplate doesn't interrupt one,
// but it doesn't count toward its size, and is left off its end. Otherwise a story that ends with
// the sign-off couldn't be followed back to a post from before there was a sign-off.
fn passage_at(left: Document, left_start: Size, right: Document, right_start: Size) -> Passage? {
  claim if result is some(passage) { is_reuse(left, right, passage) }

  var size: Size = 0, own_words = 0
  for offset in 0..min(left.words.size - left_start, right.words.size - right_start) {
    invariant size <= offset

    invariant own_words == 0
      or (left_start + size <= left.is_boilerplate.size
        and own_words <= left.is_boilerplate[left_start..left_start + size].count_of(false))
    invariant own_words == 0
      or (right_start + size <= right.is_boilerplate.size
        and own_words <= right.is_boilerplate[right_start..right_start + size].count_of(false))

    (left_at, right_at) = (left_start + offset, right_start + offset)
    if left.words[left_at] != right.words[right_at] { break }
    if not left.is_boilerplate[left_at] and not right.is_boilerplate[right_at] {
      own_words += 1
      size = offset + 1
    }
  }

  if own_words < min_words { return none }
  Passage {
    left: Span { start: left_start, end: left_start + size },
    right: Span { start: right_start, end: right_start + size },
  }
}

fn longest_passage(
  left: Document,
  left_start: Size,
  right: Document,
  right_starts: [Size],
) -> Passage? {
  claim if result is some(passage) { is_reuse(left, right, passage) }

  var longest: Passage? = none
  for right_start in right_starts {
    size = longest?.left.size() else 0

    // A longer one has to match at the next word. This keeps very repetitive text fast.
    next = left.words.get(left_start + size) else break
    if right.words.get(right_start + size) != some(next) { continue }

    if passage_at(left, left_start, right, right_start) is some(passage)
        and passage.left.size() > size {
      longest = passage
    }
  }

  longest
}

// Returns the first word from which too little of this passage is left to make another. Any that
// starts there or later has to go past its end.
fn first_overlapping_start(text: Document, passage: Span) -> Size {
  var own_words = 0
  for at in reverse passage.start..passage.end {
    if not text.is_boilerplate[at] { own_words += 1 }
    if own_words == min_words { return at + 1 }
  }

  panic("a passage has enough words of its own")
}

type Fingerprint = u64

// A word at which a passage could start, and the fingerprint of the `min_words` from there.
data Seed { at: Size, fingerprint: Fingerprint }

fn fingerprint_of(run: [Word]) -> Fingerprint {
  var hash: u64 = 1
  for word in run {
    hash = (hash ^ (hash >> 29) ^ u64(u32(word))) *% 0x9e37_79b9_7f4a_7c15
  }

  hash
}

fn seeds_of(text: Document) -> List<Seed> {
  var seeds = List<Seed>()
  for at in 0..text.words.size - min_words + 1 {
    if text.is_boilerplate[at] { continue }
    seeds.push(Seed { at, fingerprint: fingerprint_of(text.words[at..at + min_words]) })
  }

  seeds
}

// Holds only the seeds that are in more than one post.
pub type Index {
  // For each post, in the order of its words.
  seeds: List<List<Seed>>,
  starts: Map<Fingerprint, Map<PostId, List<Size>>>,
}

pub fn Index.new(documents: [Document]) -> Index {
  var index = Index { seeds: documents.map(seeds_of), starts: Map() }
  var first_posts = Map<Fingerprint, PostId>()
  for id, seeds in index.seeds {
    for seed in seeds {
      if first_posts.get_or_insert(seed.fingerprint, id) != id {
        index.starts[seed.fingerprint] = Map()
      }
    }
  }

  for id in 0..index.seeds.size {
    index.seeds[id] = index.seeds[id].filter(seed => index.starts.has(seed.fingerprint))
    for seed in index.seeds[id] {
      index.starts[seed.fingerprint].get_or_insert(id, []).push(seed.at)
    }
  }

  index
}

// Returns the passages that two posts share, in the order that the left one has them.
pub fn Index.between(self, documents: [Document], left: PostId, right: PostId) -> List<Passage> {
  require left < documents.size, right < documents.size
  claim every passage in result { is_reuse(documents[left], documents[right], passage) }

  var found = List<Passage>(), next_start = 0
  for seed in @seeds[left] {
    if seed.at < next_start { continue }
    starts = @starts[seed.fingerprint].get(right) else continue
    if longest_passage(documents[left], seed.at, documents[right], starts) is some(passage) {
      next_start = first_overlapping_start(documents[left], passage.left)
      found.push(passage)
    }
  }

  found
}

// Returns the lowest id of the posts that share a passage with this one. It stops as soon as it
// can, since the list of posts asks this for every row on the screen.
pub fn Index.first_partner(self, documents: [Document], id: PostId) -> PostId? {
  var first: PostId? = none, tried = Set.of([id])
  for seed in @seeds[id] {
    for other, _ in @starts[seed.fingerprint] {
      if first is some(best) and other >= best { break }
      if tried.add(other) and not @between(documents, id, other).is_empty() { first = other }
    }
  }

  first
}
