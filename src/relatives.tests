import ./samples { blog, overlapping_texts, padded_blog, story }

// Returns the posts that reuse passages, and those that only share words.
fn ids(found: Relatives) -> (List<PostId>, List<PostId>) {
  (found.reusing.map(reuse => reuse.post), found.alike.map(likeness => likeness.post))
}

test "posts that reuse passages are apart from those that share words, with the closest first" {
  posts = padded_blog([
    "{story} today. Quince, medlar, damson, sloe",
    story,
    "{story} today",
    "sloe damson medlar",
    "sloe damson medlar quince",
  ])
  found = of(posts, 0)
  expect ids(found) == ([2, 1], [4, 3])
  expect found.reusing.map(reuse => reuse.word_count()) == [10, 9]
  expect found.alike[0].words.map(word => posts.vocabulary.spelling(word))
    == ["quince", "medlar", "damson", "sloe"]
}

test "two words aren't enough, and numbers and everyday words don't count" {
  expect ids(of(padded_blog(["quince medlar 1987 12 never", "never 12 1987 medlar quince"]), 0))
    == ([], [])
}

test "a word that's in two passages counts once" {
  posts = padded_blog(["a b c d e f g h i j", "a b c d e f g h x c d e f g h i j"])
  expect of(posts, 0).reusing.map(reuse => (reuse.passages.size, reuse.word_count())) == [(2, 10)]
}

test "giving most posts a sign-off relates no posts that weren't" (
  seed: u64,
  size: u8,
  unsigned: u8,
) {
  // An unsigned post ends with its number, so that no other ending passes for a sign-off.
  texts = overlapping_texts(seed)
  sign_off = List.filled_by(1 + size % 12, at => "bye{at}").join(" ")
  signed_count = texts.size - unsigned % texts.size.ceil_div(2)
  signed = List.filled_by(texts.size, id => if id < signed_count {
    "{texts[id]} {sign_off}"
  } else {
    "{texts[id]} {id}"
  })

  (before, after) = (blog(List.filled_by(texts.size, id => "{texts[id]} {id}")), blog(signed))
  for id in 0..texts.size {
    (reusing, alike) = ids(of(before, id))
    found = of(after, id)
    expect found.reusing.all(reuse => reusing.has(reuse.post))
    expect found.alike.all(likeness => (reusing + alike).has(likeness.post))
  }
}

// A slow model of the rules, for posts of one sentence in lower case.
type Model { posts: List<List<Text>> }

fn has_run(text: [Text], run: [Text]) -> Bool { " {text.join(" ")} ".contains(" {run.join(" ")} ") }

fn Model.is_most(self, count: Int) -> Bool { count > 1 and count * 2 > @posts.size }

fn Model.own_words(self, id: Size) -> List<Bool> {
  text = @posts[id]
  var is_own = List.filled(text.size, true)
  for start in 0..text.size {
    for end in start + 1..=text.size {
      run = text[start..end]
      if not @is_most(@posts.count(post => has_run(post, run))) { break }
      if run.size < 4 and not @is_most(@posts.count(post => post.last_items(run.size) == run)) {
        continue
      }

      for at in start..end { is_own[at] = false }
    }
  }

  is_own
}

// Returns the positions of the left post's own words that are in any passage of the right one.
fn Model.reused_words(self, left: Size, right: Size) -> Set<Int> {
  (left_own, right_own) = (@own_words(left), @own_words(right))
  var reused = Set<Int>()
  for shift in -left_own.size..right_own.size {
    var run = List<Int>()
    for at in max(0, -shift)..min(left_own.size, right_own.size - shift) {
      if @posts[left][at] != @posts[right][at + shift] {
        run.clear()
      } else if left_own[at] and right_own[at + shift] {
        run.push(at)
      }

      if run.size >= 8 { reused.extend(run) }
    }
  }

  reused
}

fn Model.shared_word_count(self, left: Size, right: Size) -> Int {
  Set.of(@posts[left]).count(word => {
    count = @posts.count(post => post.has(word))
    @posts[right].has(word) and count <= 3 and not @is_most(count)
  })
}

test "the relatives are those that a slow model finds" (seed: u64) {
  texts = overlapping_texts(seed)
  model = Model { posts: texts.map(text => text.words().map(word => copy word)) }
  posts = blog(texts)
  found = of(posts, 0)
  expect posts.oldest_partner(0) == found.reusing.map(reuse => reuse.post).min()
  for other in 1..texts.size {
    reused = model.reused_words(0, other)
    is_alike = reused.is_empty() and model.shared_word_count(0, other) >= 3
    expect found.alike.count(likeness => likeness.post == other) == Int(is_alike)

    reusing = found.reusing.filter(reuse => reuse.post == other)
    expect reusing.size == Int(not reused.is_empty())
    for at in reused {
      expect reusing[0].passages.any(passage => passage.left.start <= at < passage.left.end)
    }
  }
}
