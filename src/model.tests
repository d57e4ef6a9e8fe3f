// A slow model of the rules in NOTES.md. It calls none of the program's functions, so that one slip
// can't change both.
import ./generated { Known, Unwanted, everyday_words }
import ./post { Post }
import ./words { Span }

// `posts` and `words` are in the order that an archive should have.
pub data Model {
  posts: List<Known>,
  words: List<List<Text>>,
  unwanted: List<Unwanted>,
  ending: List<Text> = [],
}

fn place_of(post: Post) -> (List<Int>, Text) {
  when = post.published else return ([if post.is_draft { 2 } else { 1 }], post.name)
  ([0, when.date.year, when.date.month, when.date.day, when.ms_since_midnight], post.name)
}

pub fn Model.new(unsorted: [Known], unwanted: [Unwanted] = []) -> Model {
  posts = unsorted.sorted_by(each => place_of(each.post))
  model = Model {
    words: posts.map(each => each.sentences.flat_map(sentence => sentence)),
    posts,
    unwanted,
  }

  Model { ..model, ending: model.common_ending() }
}

pub fn Model.ids_where(self, passes: fn(Size) -> Bool) -> List<Size> {
  List.filled_by(@posts.size, id => Size(id)).filter(passes)
}

fn Model.count_posts(self, passes: fn(Size) -> Bool) -> Int {
  @ids_where(id => not @posts[id].post.is_draft and passes(id)).size
}

fn Model.do_most(self, passes: fn(Size) -> Bool) -> Bool {
  count = @count_posts(passes)
  count > 1 and count * 2 > @count_posts(_ => true)
}

pub fn has_run(text: [Text], run: [Text]) -> Bool {
  " {text.join(" ")} ".contains(" {run.join(" ")} ")
}

pub fn Model.start_of(self, run: [Text], id: Size) -> Size {
  for at in 0..@words[id].size {
    if @words[id][at..].first_items(run.size) == run { return at }
  }

  panic("the post has the run")
}

// Says of each word in a post whether it's outside all of the text that's to be ignored.
pub fn Model.wanted_words(self, id: Size) -> List<Bool> {
  text = @words[id]
  var is_wanted = List.filled(text.size, true)
  for each in @unwanted {
    for start in 0..text.size {
      if text[start..].first_items(each.keys.size) != each.keys { continue }
      for at in start..start + each.keys.size { is_wanted[at] = false }
    }
  }

  is_wanted
}

// The same, but a word also has to be outside all of the text that most posts have.
pub fn Model.own_words(self, id: Size) -> List<Bool> {
  text = @words[id]
  var is_own = @wanted_words(id)
  for start in 0..text.size {
    for end in start + 1..=text.size {
      run = text[start..end]
      if not @do_most(post => has_run(@words[post], run)) { break }
      is_discounted = if run.size >= 4 or @do_most(post => @has_sentence(post, run)) {
        true
      } else if run.size < @ending.size and @ending.last_items(run.size) == run {
        end == text.size
      } else {
        @do_most(post => @ends_with(post, run) or @has_sentence(post, run))
      }

      if is_discounted {
        for at in start..end { is_own[at] = false }
      }
    }
  }

  is_own
}

// Returns the longest run of words that most posts end with.
fn Model.common_ending(self) -> List<Text> {
  var longest = List<Text>()
  for text in @words {
    while longest.size < text.size {
      longer = text.last_items(longest.size + 1)
      if not @do_most(post => @ends_with(post, longer)) { break }
      longest = longer
    }
  }

  longest
}

fn Model.ends_with(self, id: Size, run: [Text]) -> Bool { @words[id].last_items(run.size) == run }

fn Model.has_sentence(self, id: Size, run: [Text]) -> Bool {
  @posts[id].sentences.any(sentence => sentence == run)
}

// Returns the positions of the left post's own words that are in any passage of the right one.
// `own` has `own_words` for each post.
pub fn Model.reused_words(self, own: [List<Bool>], left: Size, right: Size) -> Set<Int> {
  var reused = Set<Int>()
  for shift in -own[left].size..own[right].size {
    var run = List<Int>()
    for at in max(0, -shift)..min(own[left].size, own[right].size - shift) {
      if @words[left][at] != @words[right][at + shift] {
        run.clear()
      } else if own[left][at] and own[right][at + shift] {
        run.push(at)
      }

      if run.size >= 8 { reused.extend(run) }
    }
  }

  reused
}

// Returns the size of the longest passage that the right post has from a run of the left one, or 0.
pub fn Model.longest_part(self, own: [List<Bool>], left: Size, run: Span, right: Size) -> Int {
  var longest = 0
  for shift in -run.end..own[right].size {
    var piece = List<Int>()
    for at in max(run.start, -shift)..min(run.end, own[right].size - shift) {
      if @words[left][at] != @words[right][at + shift] {
        piece.clear()
      } else if own[left][at] and own[right][at + shift] {
        piece.push(at)
        if piece.size >= 8 { longest = max(longest, at + 1 - piece[0]) }
      }
    }
  }

  longest
}

pub fn Model.posts_with(self, word: Str) -> Int { @count_posts(id => @words[id].has(word)) }

// Returns a post's words without those that are to be ignored.
pub fn Model.words_left(self, id: Size) -> List<Text> {
  var left = List<Text>()
  for at, is_wanted in @wanted_words(id) {
    if is_wanted { left.push(@words[id][at]) }
  }

  left
}

// Returns them with the rarest first.
pub fn Model.uncommon_words(self, id: Size) -> List<Text> {
  Set.of(@words_left(id))
    .keys()
    .filter(word => {
      count = @posts_with(word)
      (count <= 3 or count * 50 <= @count_posts(_ => true))
        and not @do_most(post => @words[post].has(word))
        and word.to_u64() is none
        and not everyday_words.has(word)
    })
    .sorted_by(word => @posts_with(word))
}

// Returns each word of a post, or none for one that this post rules out as a key word.
pub fn Model.key_words(self, id: Size) -> List<Text?> {
  is_wanted = @wanted_words(id)
  List.filled_by(is_wanted.size, at => {
    word = @words[id][at]
    is_key = is_wanted[at]
      and not everyday_words.has(word)
      and word.to_u64() is none
      and not @do_most(post => @words[post].has(word))
      and @words[id].count(other => other == word) <= 50
    if is_key { some(word) } else { none }
  })
}

// A chain's places in the left post, and in the right one.
pub type Places = (List<Size>, List<Size>)

fn better(one: Places, other: Places) -> Places {
  if (-one.0.size, one) < (-other.0.size, other) { one } else { other }
}

// Returns the best chain in `start..end` of the left post. Both are given by their `key_words`.
pub fn best_chain(left: [Text?], start: Size, end: Size, right: [Text?]) -> Places? {
  var best: Places = ([], []), best_from = List<Places>()
  for at in reverse start..end {
    best_from.retain(rest => rest.0[0] - at - 1 <= 10)
    for place, word in right {
      if word is none or word != left[at] { continue }
      var tail: Places = ([], [])
      for rest in best_from {
        if rest.0[0] > at and 0 <= rest.1[0] - place - 1 <= 10 { tail = better(tail, rest) }
      }

      chain: Places = ([at] + tail.0, [place] + tail.1)
      best = better(best, chain)
      best_from.push(chain)
    }
  }

  if best.0.size >= 8 { best } else { none }
}

pub fn chains(left: [Text?], start: Size, end: Size, right: [Text?]) -> List<Places> {
  best = best_chain(left, start, end, right) else return []
  chains(left, start, best.0[0], right)
    + [best]
    + chains(left, best.0[best.0.size - 1] + 1, end, right)
}

// `reused` has the left post's `reused_words`.
pub fn retellings(left: [Text?], right: [Text?], reused: Set<Int>) -> List<Places> {
  chains(left, 0, left.size, right).filter(chain => chain.0.count(at => not reused.has(at)) >= 4)
}
