// Uses the seeds to find what two posts share, without comparing every pair of their words.
part of passages

// Holds only the seeds that are in more than one post.
pub type Index {
  // For each post, in the order of its words.
  seeds: List<List<Seed>>,
  starts: Starts,
}
  claim every each in @seeds { is_in_order(each) }
  claim every _, posts in @starts { rises_to(posts, @seeds.size) }

spec fn starts_alike(left: Document, left_at: Int, right: Document, right_at: Int) -> Bool {
  can_start_at(left, left_at)
    and can_start_at(right, right_at)
    and left.words[left_at..left_at + 8] == right.words[right_at..right_at + 8]
}

spec fn Index.proposes_all(
  self,
  left: PostId,
  left_text: Document,
  right: PostId,
  right_text: Document,
) -> Bool {
  left < @seeds.size and every left_at in 0..left_text.words.size {
    every right_at in 0..right_text.words.size {
      if starts_alike(left_text, left_at, right_text, right_at) {
        any seed in @seeds[left] {
          seed.at == left_at and has_start(@starts, seed.fingerprint, right, right_at)
        }
      }
    }
  }
}

// Says that the index has each pair of places at which two posts could start a passage.
pub spec fn Index.is_complete(self, documents: [Document]) -> Bool {
  @seeds.size == documents.size and every left in 0..@seeds.size {
    every right in 0..@seeds.size {
      if left != right {
        @proposes_all(left, documents[left], right, documents[right])
      }
    }
  }
}

pub fn Index.new(documents: [Document]) -> Index {
  claim result.is_complete(documents)

  all_seeds = documents.map(seeds_of)
  shared = shared_fingerprints(all_seeds)
  seeds = all_seeds.map(each => each.filter(seed => shared.has(seed.fingerprint)))
  Index { starts: starts_of(seeds), seeds }
}

// Returns the passages that two posts share, in the order that the left one has them.
pub fn Index.between(self, documents: [Document], left: PostId, right: PostId) -> List<Passage> {
  require left < documents.size, right < documents.size
  claim every passage in result { is_reuse(documents[left], documents[right], passage) }
  claim every passage in result { is_whole(documents[left], documents[right], passage) }
  claim if @is_complete(documents)
      and left != right
      and marks_agree(documents[left], documents[right]) {
    covers_all_reuse(result, documents[left], documents[right])
  }

  spec is_sure = @is_complete(documents) and left != right
  proof cores_start_alike(documents[left], documents[right])
  var found = List<Passage>(), next_start = 0
  for number, seed in @seeds[left] {
    // Nothing is missed at a seed that's been tried, or at one that's going to be skipped.
    invariant every at, each in @seeds[left] {
      if is_sure and (at < number or each.at < next_start) {
        covers_cores_at(found, documents[left], documents[right], each.at)
      }
    }

    if seed.at < next_start { continue }
    starts = @starts[seed.fingerprint].get(right) else continue
    if longest_passage(documents[left], seed.at, documents[right], starts) is some(rest) {
      next_start = first_overlapping_start(documents[left], rest.left)

      // One that overlaps the passage before it may start at a seed that was skipped.
      passage = extended_back(documents[left], documents[right], rest)
      found.push(passage)
      prove every start in seed.at..next_start {
        covers_cores_at(found, documents[left], documents[right], start)
      } by {
        skipped_cores_are_covered(
          found,
          passage,
          documents[left],
          documents[right],
          start,
          next_start - 1,
        )
      }
    }
  }

  prove if is_sure and marks_agree(documents[left], documents[right]) {
    covers_all_reuse(found, documents[left], documents[right])
  } by {
    cores_are_enough(found, documents[left], documents[right])
  }

  found
}

// Returns the longest passage from each word of a run in the left post. `between` has just enough
// of these to cover the words, and so may leave out the longest.
pub fn Index.starting_in(
  self,
  documents: [Document],
  left: PostId,
  run: Span,
  right: PostId,
) -> List<Passage> {
  require left < documents.size, right < documents.size
  claim every passage in result { is_reuse(documents[left], documents[right], passage) }

  var found = List<Passage>()
  for seed in @seeds[left] {
    if seed.at < run.start or seed.at >= run.end { continue }
    starts = @starts[seed.fingerprint].get(right) else continue
    found.push(longest_passage(documents[left], seed.at, documents[right], starts) else continue)
  }

  found
}

pub spec fn are_partners(documents: [Document], id: PostId, other: PostId) -> Bool {
  id < documents.size
    and other < documents.size
    and id != other
    and share_a_passage(documents[id], documents[other])
}

pub spec fn is_first_partner(first: PostId?, documents: [Document], id: PostId) -> Bool {
  (if first is some(best) { are_partners(documents, id, best) } else { true })
    and every other: PostId { is_ruled_out(first, documents, id, other) }
}

// Says that another post isn't a partner that comes before `first`.
spec fn is_ruled_out(first: PostId?, documents: [Document], id: PostId, other: PostId) -> Bool {
  (first is some(best) and best <= other) or not are_partners(documents, id, other)
}

// Returns the lowest id of the posts that share a passage with this one. It stops as soon as it
// can, since the list of posts asks this for every row on the screen.
pub fn Index.first_partner(self, documents: [Document], id: PostId) -> PostId? {
  require id < documents.size
  proved require @is_complete(documents)
  proved require every text in documents { marks_agree(documents[id], text) }
  claim is_first_partner(result, documents, id)

  var first: PostId? = none, tried = Set.of([id])
  for number, seed in @seeds[id] {
    invariant every done in 0..number {
      every other: PostId {
        if @starts.get(@seeds[id][done].fingerprint) is some(posts) and posts.has(other) {
          is_ruled_out(first, documents, id, other)
        }
      }
    }

    spec before = first
    holders = @starts[seed.fingerprint]
    for other, _ in holders {
      invariant tried.has(id) and every each in tried { is_ruled_out(first, documents, id, each) }
      invariant if first is some(best) { are_partners(documents, id, best) }
      invariant if before is some(earlier) { first is some(best) and best <= earlier }
      invariant every each, _ in holders { _rest.has(each) or tried.has(each) }

      // The holders are in order, so none of the rest could come first either.
      if first is some(best) and other >= best { break }
      if tried.add(other) and not @between(documents, id, other).is_empty() { first = other }
    }
  }

  // Each partner holds one of the seeds, so the loop has considered it.
  prove every other: PostId {
    if are_partners(documents, id, other) {
      any seed in @seeds[id] {
        @starts.get(seed.fingerprint) is some(posts) and posts.has(other)
      }
    }
  } by {
    reuse_starts_alike(documents[id], documents[other])
    prove @proposes_all(id, documents[id], other, documents[other])
  }

  first
}
