// Fingerprints the places where a passage could start, and finds those that posts share.
part of passages

type Fingerprint = u64

// A word at which a passage could start, and the fingerprint of the `min_words` from there.
data Seed { at: Size, fingerprint: Fingerprint }

fn fingerprint_of(run: [Word]) -> Fingerprint {
  claim never panics

  var hash: u64 = 1
  for word in run {
    hash = (hash ^ (hash >> 29) ^ u64(u32(word))) *% 0x9e37_79b9_7f4a_7c15
  }

  hash
}

spec fn can_start_at(text: Document, at: Int) -> Bool {
  0 <= at <= text.words.size - 8 and not text.is_discounted[at]
}

spec fn is_in_order(seeds: [Seed]) -> Bool {
  every later in 0..seeds.size {
    every earlier in 0..later { seeds[earlier].at < seeds[later].at }
  }
}

fn seeds_of(text: Document) -> List<Seed> {
  claim is_in_order(result)
  claim every at in 0..text.words.size {
    if can_start_at(text, at) {
      any seed in result {
        seed.at == at and seed.fingerprint == fingerprint_of(text.words[at..at + 8])
      }
    }
  }

  var seeds = List<Seed>()
  for at in 0..text.words.size - min_words + 1 {
    if text.is_discounted[at] { continue }
    seeds.push(Seed { at, fingerprint: fingerprint_of(text.words[at..at + min_words]) })
  }

  seeds
}

// Returns the fingerprints that more than one post has.
fn shared_fingerprints(posts: [List<Seed>]) -> Set<Fingerprint> {
  claim every left in 0..posts.size {
    every right in 0..posts.size {
      every one in posts[left] {
        every other in posts[right] {
          if left != right and one.fingerprint == other.fingerprint { result.has(one.fingerprint) }
        }
      }
    }
  }

  var shared = Set<Fingerprint>(), first_posts = Map<Fingerprint, PostId>()
  for id, seeds in posts {
    for at, seed in seeds {
      invariant every done in 0..id { are_noted(posts[done], done, first_posts, shared) }
      invariant are_noted(seeds[..at], id, first_posts, shared)

      if first_posts.get_or_insert(seed.fingerprint, id) != id { shared.add(seed.fingerprint) }
    }
  }

  shared
}

spec fn are_noted(
  seeds: [Seed],
  id: Int,
  first_posts: Map<Fingerprint, PostId>,
  shared: Set<Fingerprint>,
) -> Bool {
  every seed in seeds {
    shared.has(seed.fingerprint)
      or (first_posts.get(seed.fingerprint) is some(first) and first == id)
  }
}

// The places that have each fingerprint, in the order of the posts.
type Starts = Map<Fingerprint, Map<PostId, List<Size>>>

spec fn has_start(starts: Starts, fingerprint: Fingerprint, id: PostId, at: Size) -> Bool {
  starts.get(fingerprint) is some(posts) and posts.get(id) is some(places) and places.has(at)
}

spec fn has_seeds(starts: Starts, id: PostId, seeds: [Seed]) -> Bool {
  every seed in seeds { has_start(starts, seed.fingerprint, id, seed.at) }
}

// Says that the posts are in order, and none is after `last`.
spec fn rises_to(posts: Map<PostId, List<Size>>, last: Int) -> Bool {
  entries = posts.entry_list()
  every later in 0..entries.size {
    entries[later].key <= last
      and every earlier in 0..later { entries[earlier].key < entries[later].key }
  }
}

fn add_start(edit starts: Starts, id: PostId, seed: Seed) {
  claim has_start(starts, seed.fingerprint, id, seed.at)
  claim every fingerprint: Fingerprint {
    every post: PostId {
      every at: Size {
        if has_start(old starts, fingerprint, post, at) { has_start(starts, fingerprint, post, at) }
      }
    }
  }

  claim if every _, posts in old starts { rises_to(posts, id) } {
    every _, posts in starts { rises_to(posts, id) }
  }

  starts.get_or_insert(seed.fingerprint, Map()).get_or_insert(id, []).push(seed.at)
}

fn starts_of(posts: [List<Seed>]) -> Starts {
  claim every id, seeds in posts { has_seeds(result, id, seeds) }
  claim every _, found in result { rises_to(found, posts.size) }

  var starts: Starts = Map()
  for id, seeds in posts {
    for at, seed in seeds {
      invariant every done in 0..id { has_seeds(starts, done, posts[done]) }
      invariant has_seeds(starts, id, seeds[..at])
      invariant every _, found in starts { rises_to(found, id) }

      add_start(edit starts, id, seed)
    }
  }

  starts
}
