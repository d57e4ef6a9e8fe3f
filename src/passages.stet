// Finds the passages that two posts share. An index of fingerprints proposes where one may start,
// and the words themselves decide.
part proofs/passages

import ./document { Document, PostId }
import ./words { Span, Word }

// A passage has at least this many words that aren't boilerplate.
pub const min_words = 8

// The same words in two posts.
pub data Passage { left: Span, right: Span }

// Says that neither a word of the left post, nor the word of the right post that's `shift` places
// later, is boilerplate.
pub spec fn is_own(left: Document, right: Document, shift: Int, at: Int) -> Bool {
  left.is_boilerplate.get(at) == some(false) and right.is_boilerplate.get(at + shift) == some(false)
}

spec fn own_count(left: Document, right: Document, shift: Int, start: Int, end: Int) -> Int {
  decreases end - start
  claim 0 <= result <= max(end - start, 0)

  if end <= start { return 0 }
  own_count(left, right, shift, start, end - 1) + Int(is_own(left, right, shift, end - 1))
}

pub spec fn Passage.shift(self) -> Int { @right.start - @left.start }

pub spec fn is_reuse(left: Document, right: Document, passage: Passage) -> Bool {
  passage.left.end <= min(left.words.size, left.is_boilerplate.size)
    and passage.right.end <= min(right.words.size, right.is_boilerplate.size)
    and left.words[passage.left.start..passage.left.end]
      == right.words[passage.right.start..passage.right.end]
    and left.is_boilerplate[passage.left.start..passage.left.end].count_of(false) >= 8
    and right.is_boilerplate[passage.right.start..passage.right.end].count_of(false) >= 8
    and own_count(left, right, passage.shift(), passage.left.start, passage.left.end) >= 8
}

pub spec fn share_a_passage(left: Document, right: Document) -> Bool {
  any passage: Passage { is_reuse(left, right, passage) }
}

spec fn covers(found: [Passage], left: Document, right: Document, passage: Passage) -> Bool {
  found.size > 0 and every at in passage.left.start..passage.left.end {
    if is_own(left, right, passage.shift(), at) {
      any each in found { each.left.start <= at < each.left.end }
    }
  }
}

// Says that every word which the left post reuses, apart from boilerplate, is in one of `found`.
pub spec fn covers_all_reuse(found: [Passage], left: Document, right: Document) -> Bool {
  every passage: Passage {
    if is_reuse(left, right, passage) { covers(found, left, right, passage) }
  }
}

pub spec fn matches(left: Document, right: Document, shift: Int, start: Int, end: Int) -> Bool {
  0 <= start <= end <= left.words.size
    and 0 <= start + shift
    and end + shift <= right.words.size
    and every at in start..end { left.words[at] == right.words[at + shift] }
}

pub spec fn marks_agree_in(
  left: Document,
  right: Document,
  start: Int,
  right_start: Int,
  end: Int,
) -> Bool {
  shift = right_start - start
  if not (matches(left, right, shift, start, end)
      and is_own(left, right, shift, start)
      and is_own(left, right, shift, end - 1)) {
    return true
  }

  every at in start..end { left.is_boilerplate[at] == right.is_boilerplate[at + shift] }
}

// Says that a shared run has the same boilerplate in both posts, unless there's some at an end.
pub spec fn marks_agree(left: Document, right: Document) -> Bool {
  every start in 0..left.words.size {
    every right_start in 0..right.words.size {
      every end in 0..left.words.size + 1 { marks_agree_in(left, right, start, right_start, end) }
    }
  }
}

// Returns the longest passage that starts at these two words. Boilerplate doesn't interrupt one,
// but it doesn't count toward its size, and is left off its end. Otherwise a story that ends with
// the sign-off couldn't be followed back to a post from before there was a sign-off.
fn passage_at(left: Document, left_start: Size, right: Document, right_start: Size) -> Passage? {
  claim if result is some(passage) {
    is_reuse(left, right, passage) and passage.left.start == left_start
  }

  claim holds_cores(left, left_start, right, right_start, result?.left.size() else 0)

  spec shift = right_start - left_start
  var size: Size = 0, own_words = 0
  for offset in 0..min(left.words.size - left_start, right.words.size - right_start) {
    invariant size <= offset
    invariant own_words == own_count(left, right, shift, left_start, left_start + offset)
    invariant own_words == own_count(left, right, shift, left_start, left_start + size)

    invariant own_words == 0
      or (left_start + size <= left.is_boilerplate.size
        and own_words <= left.is_boilerplate[left_start..left_start + size].count_of(false))
    invariant own_words == 0
      or (right_start + size <= right.is_boilerplate.size
        and own_words <= right.is_boilerplate[right_start..right_start + size].count_of(false))

    (left_at, right_at) = (left_start + offset, right_start + offset)
    if left.words[left_at] != right.words[right_at] { break }
    if not left.is_boilerplate[left_at] and not right.is_boilerplate[right_at] {
      own_words += 1
      size = offset + 1
    }
  }

  if own_words < min_words { return none }
  Passage {
    left: Span { start: left_start, end: left_start + size },
    right: Span { start: right_start, end: right_start + size },
  }
}

fn longest_passage(
  left: Document,
  left_start: Size,
  right: Document,
  right_starts: [Size],
) -> Passage? {
  claim if result is some(passage) {
    is_reuse(left, right, passage) and passage.left.start == left_start
  }

  claim every right_start in right_starts {
    holds_cores(left, left_start, right, right_start, result?.left.size() else 0)
  }

  var longest: Passage? = none
  for right_start in right_starts {
    size = longest?.left.size() else 0

    // A longer one has to match at the next word. This keeps very repetitive text fast.
    next = left.words.get(left_start + size) else break
    if right.words.get(right_start + size) != some(next) { continue }

    if passage_at(left, left_start, right, right_start) is some(passage)
        and passage.left.size() > size {
      longest = passage
    }
  }

  longest
}

// Returns the first word from which too little of this passage is left to make another. Any that
// starts there or later has to go past its end.
fn first_overlapping_start(text: Document, passage: Span) -> Size {
  require passage.end <= text.words.size
  claim passage.start < result <= passage.end
  claim text.is_boilerplate[result - 1..passage.end].count_of(false) == 8

  var own_words = 0
  for at in reverse passage.start..passage.end {
    invariant own_words == text.is_boilerplate[at..passage.end].count_of(false)

    if not text.is_boilerplate[at] { own_words += 1 }
    if own_words == min_words { return at + 1 }
  }

  panic("a passage has enough words of its own")
}

type Fingerprint = u64

// A word at which a passage could start, and the fingerprint of the `min_words` from there.
data Seed { at: Size, fingerprint: Fingerprint }

fn fingerprint_of(run: [Word]) -> Fingerprint {
  claim never panics

  var hash: u64 = 1
  for word in run {
    hash = (hash ^ (hash >> 29) ^ u64(u32(word))) *% 0x9e37_79b9_7f4a_7c15
  }

  hash
}

spec fn can_start_at(text: Document, at: Int) -> Bool {
  0 <= at <= text.words.size - 8 and not text.is_boilerplate[at]
}

spec fn is_in_order(seeds: [Seed]) -> Bool {
  every later in 0..seeds.size {
    every earlier in 0..later { seeds[earlier].at < seeds[later].at }
  }
}

fn seeds_of(text: Document) -> List<Seed> {
  claim is_in_order(result)
  claim every at in 0..text.words.size {
    if can_start_at(text, at) {
      any seed in result {
        seed.at == at and seed.fingerprint == fingerprint_of(text.words[at..at + 8])
      }
    }
  }

  var seeds = List<Seed>()
  for at in 0..text.words.size - min_words + 1 {
    if text.is_boilerplate[at] { continue }
    seeds.push(Seed { at, fingerprint: fingerprint_of(text.words[at..at + min_words]) })
  }

  seeds
}

// Returns the fingerprints that more than one post has.
fn shared_fingerprints(posts: [List<Seed>]) -> Set<Fingerprint> {
  claim every left in 0..posts.size {
    every right in 0..posts.size {
      every one in posts[left] {
        every other in posts[right] {
          if left != right and one.fingerprint == other.fingerprint { result.has(one.fingerprint) }
        }
      }
    }
  }

  var shared = Set<Fingerprint>(), first_posts = Map<Fingerprint, PostId>()
  for id, seeds in posts {
    for at, seed in seeds {
      invariant every done in 0..id { are_noted(posts[done], done, first_posts, shared) }
      invariant are_noted(seeds[..at], id, first_posts, shared)

      if first_posts.get_or_insert(seed.fingerprint, id) != id { shared.add(seed.fingerprint) }
    }
  }

  shared
}

spec fn are_noted(
  seeds: [Seed],
  id: Int,
  first_posts: Map<Fingerprint, PostId>,
  shared: Set<Fingerprint>,
) -> Bool {
  every seed in seeds {
    shared.has(seed.fingerprint)
      or (first_posts.get(seed.fingerprint) is some(first) and first == id)
  }
}

// The places that have each fingerprint, in the order of the posts.
type Starts = Map<Fingerprint, Map<PostId, List<Size>>>

spec fn has_start(starts: Starts, fingerprint: Fingerprint, id: PostId, at: Size) -> Bool {
  starts.get(fingerprint) is some(posts) and posts.get(id) is some(places) and places.has(at)
}

spec fn has_seeds(starts: Starts, id: PostId, seeds: [Seed]) -> Bool {
  every seed in seeds { has_start(starts, seed.fingerprint, id, seed.at) }
}

// Says that the posts are in order, and none is after `last`.
spec fn rises_to(posts: Map<PostId, List<Size>>, last: Int) -> Bool {
  entries = posts.entry_list()
  every later in 0..entries.size {
    entries[later].key <= last
      and every earlier in 0..later { entries[earlier].key < entries[later].key }
  }
}

fn add_start(edit starts: Starts, id: PostId, seed: Seed) {
  claim has_start(starts, seed.fingerprint, id, seed.at)
  claim every fingerprint: Fingerprint {
    every post: PostId {
      every at: Size {
        if has_start(old starts, fingerprint, post, at) { has_start(starts, fingerprint, post, at) }
      }
    }
  }

  claim if every _, posts in old starts { rises_to(posts, id) } {
    every _, posts in starts { rises_to(posts, id) }
  }

  starts.get_or_insert(seed.fingerprint, Map()).get_or_insert(id, []).push(seed.at)
}

fn starts_of(posts: [List<Seed>]) -> Starts {
  claim every id, seeds in posts { has_seeds(result, id, seeds) }
  claim every _, found in result { rises_to(found, posts.size) }

  var starts: Starts = Map()
  for id, seeds in posts {
    for at, seed in seeds {
      invariant every done in 0..id { has_seeds(starts, done, posts[done]) }
      invariant has_seeds(starts, id, seeds[..at])
      invariant every _, found in starts { rises_to(found, id) }

      add_start(edit starts, id, seed)
    }
  }

  starts
}

// Holds only the seeds that are in more than one post.
pub type Index {
  // For each post, in the order of its words.
  seeds: List<List<Seed>>,
  starts: Starts,
}
  claim every each in @seeds { is_in_order(each) }
  claim every _, posts in @starts { rises_to(posts, @seeds.size) }

spec fn starts_alike(left: Document, left_at: Int, right: Document, right_at: Int) -> Bool {
  can_start_at(left, left_at)
    and can_start_at(right, right_at)
    and left.words[left_at..left_at + 8] == right.words[right_at..right_at + 8]
}

spec fn Index.proposes_all(
  self,
  left: PostId,
  left_text: Document,
  right: PostId,
  right_text: Document,
) -> Bool {
  left < @seeds.size and every left_at in 0..left_text.words.size {
    every right_at in 0..right_text.words.size {
      if starts_alike(left_text, left_at, right_text, right_at) {
        any seed in @seeds[left] {
          seed.at == left_at and has_start(@starts, seed.fingerprint, right, right_at)
        }
      }
    }
  }
}

// Says that the index has each pair of places at which two posts could start a passage.
pub spec fn Index.is_complete(self, documents: [Document]) -> Bool {
  @seeds.size == documents.size and every left in 0..@seeds.size {
    every right in 0..@seeds.size {
      if left != right {
        @proposes_all(left, documents[left], right, documents[right])
      }
    }
  }
}

pub fn Index.new(documents: [Document]) -> Index {
  claim result.is_complete(documents)

  all_seeds = documents.map(seeds_of)
  shared = shared_fingerprints(all_seeds)
  seeds = all_seeds.map(each => each.filter(seed => shared.has(seed.fingerprint)))
  Index { starts: starts_of(seeds), seeds }
}

// Returns the passages that two posts share, in the order that the left one has them.
pub fn Index.between(self, documents: [Document], left: PostId, right: PostId) -> List<Passage> {
  require left < documents.size, right < documents.size
  claim every passage in result { is_reuse(documents[left], documents[right], passage) }
  claim if @is_complete(documents)
      and left != right
      and marks_agree(documents[left], documents[right]) {
    covers_all_reuse(result, documents[left], documents[right])
  }

  spec is_sure = @is_complete(documents) and left != right
  proof cores_start_alike(documents[left], documents[right])
  var found = List<Passage>(), next_start = 0
  for number, seed in @seeds[left] {
    // Nothing is missed at a seed that's been tried, or at one that's going to be skipped.
    invariant every at, each in @seeds[left] {
      if is_sure and (at < number or each.at < next_start) {
        covers_cores_at(found, documents[left], documents[right], each.at)
      }
    }

    if seed.at < next_start { continue }
    starts = @starts[seed.fingerprint].get(right) else continue
    if longest_passage(documents[left], seed.at, documents[right], starts) is some(passage) {
      next_start = first_overlapping_start(documents[left], passage.left)
      found.push(passage)
      prove every start in seed.at..next_start {
        covers_cores_at(found, documents[left], documents[right], start)
      } by {
        skipped_cores_are_covered(
          found,
          passage,
          documents[left],
          documents[right],
          start,
          next_start - 1,
        )
      }
    }
  }

  prove if is_sure and marks_agree(documents[left], documents[right]) {
    covers_all_reuse(found, documents[left], documents[right])
  } by {
    cores_are_enough(found, documents[left], documents[right])
  }

  found
}

pub spec fn are_partners(documents: [Document], id: PostId, other: PostId) -> Bool {
  id < documents.size
    and other < documents.size
    and id != other
    and share_a_passage(documents[id], documents[other])
}

pub spec fn is_first_partner(first: PostId?, documents: [Document], id: PostId) -> Bool {
  (if first is some(best) { are_partners(documents, id, best) } else { true })
    and every other: PostId { is_ruled_out(first, documents, id, other) }
}

// Says that another post isn't a partner that comes before `first`.
spec fn is_ruled_out(first: PostId?, documents: [Document], id: PostId, other: PostId) -> Bool {
  (first is some(best) and best <= other) or not are_partners(documents, id, other)
}

// Returns the lowest id of the posts that share a passage with this one. It stops as soon as it
// can, since the list of posts asks this for every row on the screen.
pub fn Index.first_partner(self, documents: [Document], id: PostId) -> PostId? {
  require id < documents.size
  proved require @is_complete(documents)
  proved require every text in documents { marks_agree(documents[id], text) }
  claim is_first_partner(result, documents, id)

  var first: PostId? = none, tried = Set.of([id])
  for number, seed in @seeds[id] {
    invariant every done in 0..number {
      every other: PostId {
        if @starts.get(@seeds[id][done].fingerprint) is some(posts) and posts.has(other) {
          is_ruled_out(first, documents, id, other)
        }
      }
    }

    spec before = first
    holders = @starts[seed.fingerprint]
    for other, _ in holders {
      invariant tried.has(id) and every each in tried { is_ruled_out(first, documents, id, each) }
      invariant if first is some(best) { are_partners(documents, id, best) }
      invariant if before is some(earlier) { first is some(best) and best <= earlier }
      invariant every each, _ in holders { _rest.has(each) or tried.has(each) }

      // The holders are in order, so none of the rest could come first either.
      if first is some(best) and other >= best { break }
      if tried.add(other) and not @between(documents, id, other).is_empty() { first = other }
    }
  }

  // Each partner holds one of the seeds, so the loop has considered it.
  prove every other: PostId {
    if are_partners(documents, id, other) {
      any seed in @seeds[id] {
        @starts.get(seed.fingerprint) is some(posts) and posts.has(other)
      }
    }
  } by {
    reuse_starts_alike(documents[id], documents[other])
    prove @proposes_all(id, documents[id], other, documents[other])
  }

  first
}
