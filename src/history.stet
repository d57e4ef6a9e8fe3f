// Follows a passage or a retelling back through the posts that have it.
import ./archive { Archive }
import ./chains { Chain }
import ./dates { Published }
import ./document { Document, PostId }
import ./passages
import ./runs
import ./words { Span, Word }

// A run of words in one post.
pub data Appearance { post: PostId, run: Span }

spec fn Appearance.is_in(self, posts: Archive) -> Bool {
  @post < posts.documents.size and @run.end <= posts.documents[@post].words.size
}

spec fn Appearance.words_in(self, posts: Archive) -> [Word] {
  require @is_in(posts)

  posts.documents[@post].words[@run.start..@run.end]
}

// Both lists are in the archive's order, which is oldest first.
pub data History {
  // This is none if no dated post has the passage.
  first: PostId?,
  whole: List<Appearance>,
  // The longest piece in each other post that has one, since a story often grows as it's retold.
  parts: List<Appearance>,
}

// Returns the oldest part, if it comes before the first appearance of the whole.
pub fn History.older_part(self) -> Appearance? {
  oldest = try @parts.first()
  if oldest.post < (try @first) { oldest } else { none }
}

spec fn is_earliest(first: PostId?, ids: [PostId], documents: [Document]) -> Bool {
  id = first else return every each in ids {
    documents.get(each) is some(text) and text.post.published is none
  }

  id < documents.size
    and ids.has(id)
    and not documents[id].post.is_unpublished
    and documents[id].post.published is some(earliest)
    and every each in ids {
      if documents.get(each) is some(text) and text.post.published is some(other) {
        not other.is_before(earliest)
      }
    }
}

// Returns the earliest of these posts that's dated, or the first of equal ones.
fn earliest_of(ids: [PostId], documents: [Document]) -> PostId? {
  claim is_earliest(result, ids, documents)

  var first: (PostId, Published)? = none
  for at, each in ids {
    invariant is_earliest(first?.0, ids[..at], documents)
    invariant if first is some((id, earliest)) { documents[id].post.published == some(earliest) }

    published = documents[each].post.published else continue
    if first is some((_, earliest)) and not published.is_before(earliest) { continue }
    first = (each, published)
  }

  first?.0
}

spec fn is_first_appearance(first: PostId?, documents: [Document], passage: [Word]) -> Bool {
  id = first else return every text in documents {
    text.post.published is none or not runs.contains(text.words, passage)
  }

  id < documents.size
    and runs.contains(documents[id].words, passage)
    and documents[id].post.published is some(earliest)
    and every text in documents {
      if text.post.published is some(other) and runs.contains(text.words, passage) {
        not other.is_before(earliest)
      }
    }
}

// `whole` has the posts that contain the passage.
fn first_appearance(whole: [Appearance], documents: [Document], passage: [Word]) -> PostId? {
  proved require every id, text in documents {
    runs.contains(text.words, passage) == any each in whole { each.post == id }
  }

  claim is_first_appearance(result, documents, passage)

  earliest_of(whole.map(each => each.post), documents)
}

fn longest_part(posts: Archive, source: Appearance, post: PostId) -> Appearance? {
  proved require source.is_in(posts)
  claim if result is some(part) {
    part.is_in(posts) and runs.contains(source.words_in(posts), part.words_in(posts))
  }

  is_discounted = posts.documents[source.post].is_discounted
  parts = posts.passages_starting_in(source.post, source.run, post).filter_map(passage => {
    (start, end) =
      (max(passage.left.start, source.run.start), min(passage.left.end, source.run.end))
    if end <= start
        or is_discounted[start..end].count(is_marked => not is_marked) < passages.min_words {
      return none
    }

    shift = passage.right.start - passage.left.start
    prove runs.occurs_at(
      source.words_in(posts),
      posts.documents[post].words[start + shift..end + shift],
      start - source.run.start,
    )
    some(Span { start: start + shift, end: end + shift })
  })

  Appearance { post, run: try parts.max_by(part => part.size()) }
}

pub fn of(posts: Archive, source: Appearance) -> History {
  require source.post < posts.documents.size
  require source.run.end <= posts.documents[source.post].words.size
  spec traced = source.words_in(posts)
  claim is_first_appearance(result.first, posts.documents, traced)
  claim if result.first is some(id) { not posts.documents[id].post.is_unpublished }

  // Each post that has the passage is listed, at those very words.
  claim every id, text in posts.documents {
    runs.contains(text.words, traced) == any each in result.whole { each.post == id }
  }

  claim every each in result.whole { each.is_in(posts) and each.words_in(posts) == traced }
  claim every each in result.parts {
    each.is_in(posts) and runs.contains(traced, each.words_in(posts))
  }

  passage = posts.documents[source.post].words_of(source.run)
  var whole = List<Appearance>(), parts = List<Appearance>()
  for post, text in posts.documents {
    if runs.find(text.words, passage) is some(start) {
      whole.push(Appearance { post, run: Span { start, end: start + passage.size } })
    } else if longest_part(posts, source, post) is some(part) {
      parts.push(part)
    }
  }

  History { first: first_appearance(whole, posts.documents, passage), whole, parts }
}

// Where a story's key words are in one post.
pub data Telling { post: PostId, places: List<Size> }

pub data Tellings {
  // This is none if no dated post tells the story.
  earliest: PostId?,
  // In the archive's order, which is oldest first.
  all: List<Telling>,
}

spec fn tells(posts: Archive, source: PostId, run: Span, other: PostId) -> Bool {
  any chain: Chain {
    posts.is_chain(source, other, chain) and chain.is_within(run)
  }
}

spec fn is_in_order(all: [Telling]) -> Bool {
  every later in 0..all.size {
    every earlier in 0..later { all[earlier].post < all[later].post }
  }
}

// Returns the source, and the best chain that each other post has within its stretch.
pub fn tellings_of(posts: Archive, source: Telling) -> Tellings {
  require source.post < posts.documents.size, source.places.size > 0
  spec traced = chains.stretch(source.places)
  claim every id in 0..posts.documents.size {
    (id == source.post or tells(posts, source.post, traced, id))
      == any each in result.all { each.post == id }
  }

  claim every each in result.all {
    each.post < posts.documents.size
      and (each == source or any chain: Chain {
        chain.right == each.places
          and chains.is_longest(
            chain,
            posts.key_words[source.post],
            traced,
            posts.key_words[each.post],
          )
      })
  }

  claim is_in_order(result.all)
    and is_earliest(result.earliest, result.all.map(each => each.post), posts.documents)

  run = chains.stretch(source.places)
  var all = List<Telling>()
  for post in 0..posts.documents.size {
    if post == source.post {
      all.push(source)
    } else if posts.best_chain(source.post, run, post) is some(chain) {
      all.push(Telling { post, places: chain.right })
    }
  }

  Tellings { earliest: earliest_of(all.map(each => each.post), posts.documents), all }
}
