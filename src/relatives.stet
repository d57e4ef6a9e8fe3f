// Finds the posts that are related to one post, and says how.
import cores
import ./archive { Archive }
import ./chains { Chain }
import ./document { PostId }
import ./ignoring
import ./passages { Passage }
import ./uncommon
import ./words { Word }

// Among hundreds of posts, one or two words in common are usually chance.
const min_shared_words = 3

// A chain with fewer words outside the shared passages says little that they don't.
const min_retold_words = 4

pub data Reuse { post: PostId, passages: List<Passage>, retellings: List<Chain> }
pub data Retold { post: PostId, retellings: List<Chain> }
pub data Likeness { post: PostId, words: List<Word> }

// Each list has the posts that share most first. No post is in two.
pub data Relatives {
  reusing: List<Reuse> = [],
  retelling: List<Retold> = [],
  alike: List<Likeness> = [],
}

pub type Relative = reusing(Reuse) | retelling(Retold) | alike(Likeness)

// Counts through the lists, one after another.
pub fn Relatives.get(self, position: Size) -> Relative? {
  if @reusing.get(position) is some(reuse) { return :reusing(reuse) }
  if @retelling.get(position - @reusing.size) is some(retold) { return :retelling(retold) }
  :alike(try @alike.get(position - @reusing.size - @retelling.size))
}

pub fn Relative.post(self) -> PostId {
  match self {
    :reusing(reuse) => reuse.post
    :retelling(retold) => retold.post
    :alike(likeness) => likeness.post
  }
}

pub fn Relative.passages(self) -> [Passage] {
  if self is :reusing(reuse) { reuse.passages } else { [] }
}

pub fn Relative.retellings(self) -> [Chain] {
  match self {
    :reusing(reuse) => reuse.retellings
    :retelling(retold) => retold.retellings
    :alike(_) => []
  }
}

fn is_retelling(chain: Chain, reused: [Passage]) -> Bool {
  chain.left.count(at => not reused.any(passage => passage.left.start <= at < passage.left.end))
    >= min_retold_words
}

// Passages can overlap, and a word that's in two of them counts once.
pub fn Reuse.word_count(self) -> Int {
  var count = 0, counted_until = 0
  for passage in @passages {
    count += passage.left.end - max(passage.left.start, counted_until)
    counted_until = passage.left.end
  }

  count
}

pub fn Retold.key_word_count(self) -> Int { @retellings.sum(chain => chain.size()) }

spec fn are_retellings(
  posts: Archive,
  id: PostId,
  other: PostId,
  found: [Chain],
  reused: [Passage],
) -> Bool {
  every chain in found {
    posts.is_chain(id, other, chain)
      and chain.left.count(at => reused.all(each => at < each.left.start or each.left.end <= at))
        >= 4
  }
}

spec fn retells(posts: Archive, id: PostId, retold: Retold) -> Bool {
  id < posts.documents.size
    and retold.post < posts.documents.size
    and retold.post != id
    and not passages.share_a_passage(posts.documents[id], posts.documents[retold.post])
    and retold.retellings.size > 0
    and are_retellings(posts, id, retold.post, retold.retellings, [])
}

spec fn reuses_passages(posts: Archive, id: PostId, reuse: Reuse) -> Bool {
  id < posts.documents.size
    and reuse.post < posts.documents.size
    and reuse.post != id
    and reuse.passages.size > 0
    and are_retellings(posts, id, reuse.post, reuse.retellings, reuse.passages)
    and passages.covers_all_reuse(reuse.passages, posts.documents[id], posts.documents[reuse.post])
    and every passage in reuse.passages {
      passages.is_reuse(posts.documents[id], posts.documents[reuse.post], passage)
        and passages.is_whole(posts.documents[id], posts.documents[reuse.post], passage)
    }
}

spec fn shares_words(posts: Archive, id: PostId, likeness: Likeness) -> Bool {
  id < posts.documents.size
    and likeness.post < posts.documents.size
    and likeness.post != id
    and not passages.share_a_passage(posts.documents[id], posts.documents[likeness.post])
    and not posts.are_chained(id, likeness.post)
    and uncommon.has_no_repeats(likeness.words)
    and likeness.words.size >= 3
    and every word: Word {
      likeness.words.has(word) == posts.is_distinctive_of_both(word, id, likeness.post)
    }
}

spec fn share_three_words(posts: Archive, id: PostId, other: PostId) -> Bool {
  any shared: List<Word> {
    shared.size == 3
      and uncommon.has_no_repeats(shared)
      and every word in shared { posts.is_distinctive_of_both(word, id, other) }
  }
}

// Says that another post is listed if it's related.
spec fn Relatives.accounts_for(self, posts: Archive, id: PostId, other: PostId) -> Bool {
  require id < posts.documents.size, other < posts.documents.size

  if passages.share_a_passage(posts.documents[id], posts.documents[other]) {
    any reuse in @reusing { reuse.post == other }
  } else if posts.are_chained(id, other) {
    any retold in @retelling { retold.post == other }
  } else {
    not share_three_words(posts, id, other) or any likeness in @alike { likeness.post == other }
  }
}

spec fn Relatives.times_listed(self, post: PostId) -> Int {
  @reusing.count(each => each.post == post)
    + @retelling.count(each => each.post == post)
    + @alike.count(each => each.post == post)
}

spec fn share_only_ignored_text(posts: Archive, id: PostId, other: PostId) -> Bool {
  require id < posts.documents.size, other < posts.documents.size

  (left, right) = (posts.documents[id].words, posts.documents[other].words)
  every at, word in left {
    every place, each in right {
      word != each
        or ignoring.covers(posts.ignored, left, at)
        or ignoring.covers(posts.ignored, right, place)
    }
  }
}

proof fn ignored_text_relates_no_posts(posts: Archive, id: PostId, other: PostId) {
  require id < posts.documents.size, other < posts.documents.size
  require share_only_ignored_text(posts, id, other)
  claim not passages.share_a_passage(posts.documents[id], posts.documents[other])
  claim not posts.are_chained(id, other)
  claim every word: Word { not posts.is_distinctive_of_both(word, id, other) }

  (left, right) = (posts.documents[id], posts.documents[other])
  prove every passage: Passage { not passages.is_reuse(left, right, passage) } by {
    if passages.is_reuse(left, right, passage) {
      passages.has_own_word(left, right, passage.shift(), passage.left.start, passage.left.end)
    }
  }
}

pub fn of(posts: Archive, id: PostId) -> Relatives {
  require id < posts.documents.size
  claim every reuse in result.reusing { reuses_passages(posts, id, reuse) }
  claim every retold in result.retelling { retells(posts, id, retold) }
  claim every likeness in result.alike { shares_words(posts, id, likeness) }
  claim every other: PostId { result.times_listed(other) <= 1 }

  // No relative is missed, so "None" can be trusted.
  claim every other in 0..posts.documents.size {
    other == id or result.accounts_for(posts, id, other)
  }

  // Ignored text never makes two posts related.
  claim every other in 0..posts.documents.size {
    if share_only_ignored_text(posts, id, other) { result.times_listed(other) == 0 }
  }

  taken = cores.map(
    List.filled_by(posts.documents.size, post => PostId(post)),
    post => posts.chains(id, post),
  )
  var found = Relatives {}
  for post in 0..posts.documents.size {
    invariant every other in 0..post { other == id or found.accounts_for(posts, id, other) }
    invariant every other: PostId { found.times_listed(other) <= Int(other < post) }
    invariant every other in 0..posts.documents.size {
      if share_only_ignored_text(posts, id, other) { found.times_listed(other) == 0 }
    }

    if post == id { continue }
    reused = posts.shared_passages(id, post)
    retellings = taken[post].filter(chain => is_retelling(chain, reused))
    shared = posts.shared_words(id, post)
    prove reused.is_empty() != passages.share_a_passage(posts.documents[id], posts.documents[post])
    prove are_retellings(posts, id, post, retellings, reused)
    prove if reused.is_empty() { retellings.is_empty() != posts.are_chained(id, post) }

    prove if share_only_ignored_text(posts, id, post) {
      reused.is_empty() and retellings.is_empty() and shared.is_empty()
    } by {
      ignored_text_relates_no_posts(posts, id, post)
    }

    // A list that has three different words has at least three items.
    prove every three: List<Word> {
      if three.size == 3
          and uncommon.has_no_repeats(three)
          and every word in three { shared.has(word) } {
        shared.size >= 3
      }
    } by {
      prove shared.has(three[0]) and shared.has(three[1]) and shared.has(three[2])
    }

    if not reused.is_empty() {
      found.reusing.push(Reuse { post, passages: reused, retellings })
    } else if not retellings.is_empty() {
      found.retelling.push(Retold { post, retellings })
    } else if shared.size >= min_shared_words {
      found.alike.push(Likeness { post, words: shared })
    }
  }

  found.reusing.sort_by(reuse => -reuse.word_count())
  found.retelling.sort_by(retold => -retold.key_word_count())
  found.alike.sort_by(likeness => -likeness.words.size)
  found
}
