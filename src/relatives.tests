import ./generated { Known, Unwanted, archive_of, large_blog, retold_blog, small_blog, unwanted_in }
import ./model { Model }
import ./post
import ./samples { blog, overlapping_texts, padded_blog, post_on, story }

// The posts in each of the three lists.
data Ids { reusing: List<PostId> = [], retelling: List<PostId> = [], alike: List<PostId> = [] }

fn ids(found: Relatives) -> Ids {
  Ids {
    reusing: found.reusing.map(reuse => reuse.post),
    retelling: found.retelling.map(retold => retold.post),
    alike: found.alike.map(likeness => likeness.post),
  }
}

test "posts that reuse passages are apart from those that share words, with the closest first" {
  posts = padded_blog([
    "{story} today. Quince, medlar, damson, sloe",
    story,
    "{story} today",
    "sloe damson medlar",
    "sloe damson medlar quince",
  ])
  found = of(posts, 0)
  expect ids(found) == Ids { reusing: [2, 1], alike: [4, 3] }
  expect found.reusing.map(reuse => reuse.word_count()) == [10, 9]
  expect found.alike[0].words.map(word => posts.vocabulary.spelling(word))
    == ["quince", "medlar", "damson", "sloe"]
}

test "two words aren't enough, and numbers and everyday words don't count" {
  expect ids(of(padded_blog(["quince medlar 1987 12 never", "never 12 1987 medlar quince"]), 0))
    == Ids {}
}

test "a word has to be outside ignored text in both posts to be shared" {
  texts = ["quince medlar sloe gin", "sloe medlar quince", "sloe gin medlar sloe quince"]
  posts = padded_blog(texts.map(text => copy text), ["sloe gin"])
  expect [0, 1, 2].map(id => ids(of(posts, id))) == [Ids {}, Ids { alike: [2] }, Ids { alike: [1] }]
}

test "a word that many posts have in ignored text isn't uncommon" {
  signed = each(1, 2)
  texts = List.filled(2, copy "quince medlar sloe") + List.filled(signed, copy "sloe gin")
  expect of(padded_blog(texts, ["sloe gin"]), 0).alike.size == Int(signed == 1)
}

test "a word that's in two passages counts once" {
  posts = padded_blog(["a b c d e f g h i j", "a b c d e f g h x c d e f g h i j"])
  expect of(posts, 0).reusing.map(reuse => (reuse.passages.size, reuse.word_count())) == [(2, 10)]
}

test "giving most posts a sign-off relates no posts that weren't" (
  seed: u64,
  size: u8,
  unsigned: u8,
) {
  // An unsigned post ends with its number, so that no other ending passes for a sign-off.
  texts = overlapping_texts(seed)
  sign_off = List.filled_by(1 + size % 12, at => "bye{at}").join(" ")
  signed_count = texts.size - unsigned % texts.size.ceil_div(2)
  has_postscripts = each(false, true)
  signed = List.filled_by(texts.size, id => if id < signed_count {
    if has_postscripts { "{texts[id]}. {sign_off}. {id}" } else { "{texts[id]} {sign_off}" }
  } else {
    "{texts[id]} {id}"
  })

  (before, after) = (blog(List.filled_by(texts.size, id => "{texts[id]} {id}")), blog(signed))
  for id in 0..texts.size {
    Ids { reusing, retelling, alike } = ids(of(before, id))
    found = of(after, id)
    expect found.reusing.all(reuse => reusing.has(reuse.post))
    expect found.retelling.all(retold => (reusing + retelling).has(retold.post))
    expect found.alike.all(likeness => (reusing + alike).has(likeness.post))
  }
}

fn Ids.all(self) -> List<PostId> { @reusing + @retelling + @alike }

fn check_ignored_sign_off(seed: u64, size: u8, is_signed: [Bool]) {
  // Each post ends with its number, so that the sign-off doesn't change how most posts end.
  texts = overlapping_texts(seed)
  sign_off = List.filled_by(1 + size % 30, at => "bye{at}").join(" ")
  plain = List.filled_by(texts.size, id => "{texts[id]}. {id}")
  signed = List.filled_by(texts.size, id => if is_signed[id] {
    "{texts[id]}. {sign_off}. {id}"
  } else {
    plain[id]
  })

  // If most posts have the same word before it, that word may be among four in a row that they
  // all have. It's then discounted too, which can cost a passage.
  leads = List.filled_by(texts.size, id => if is_signed[id] {
    texts[id].words().list().last()
  } else {
    none
  })

  has_common_lead =
    leads.any(lead => lead is not none and 2 * leads.count(each => each == lead) > texts.size)

  (before, after) = (blog(plain), blog(signed, [sign_off]))
  for id in 0..texts.size {
    (had, has) = (ids(of(before, id)), ids(of(after, id)))
    expect has == had or (has_common_lead and has.all().all(other => had.all().has(other)))
  }
}

test "an ignored sign-off relates no posts that weren't, however many have it" (
  seed: u64,
  size: u8,
  is_signed: [Bool; 8],
) {
  check_ignored_sign_off(seed, size, is_signed)
}

test "nor does it when most posts have the same word before it" {
  check_ignored_sign_off(8757307664274984124, 2, [true, false, true, true, false, true, false])
  check_ignored_sign_off(15556327029701121366, 2, [false, true, false, true, true, false, true])
}

// `reused` has the positions of the words that the model finds in the other post too.
fn check_reuse(slow: Model, id: PostId, reuse: Reuse, reused: Set<Int>) {
  var covered = Set<Int>()
  for passage in reuse.passages {
    Passage { left, right } = passage
    expect slow.words[id][left.start..left.end] == slow.words[reuse.post][right.start..right.end]
    expect reused.has(left.start) and reused.has(left.end - 1)
    for at in left.start..left.end { covered.add(at) }
  }

  expect reused.all(at => covered.has(at)) and reuse.word_count() == covered.size
}

fn places(found: [Chain]) -> List<model.Places> { found.map(chain => (chain.left, chain.right)) }

fn check_relatives(
  posts: Archive,
  slow: Model,
  own: [List<Bool>],
  keys: [List<Text?>],
  words_left: [List<Text>],
  id: PostId,
) {
  found = of(posts, id)
  reused = List.filled_by(own.size, other => slow.reused_words(own, id, other))
  reusing = slow.ids_where(other => other != id and not reused[other].is_empty())
  expect ids(found).reusing.sorted() == reusing and posts.oldest_partner(id) == reusing.min()
  expect found.reusing.map(reuse => (-reuse.word_count(), reuse.post)).is_sorted()
  for reuse in found.reusing { check_reuse(slow, id, reuse, reused[reuse.post]) }

  retold = List.filled_by(own.size, other => model.retellings(keys[id], keys[other], reused[other]))
  for reuse in found.reusing { expect places(reuse.retellings) == retold[reuse.post] }

  retelling =
    slow.ids_where(other => other != id and not reusing.has(other) and not retold[other].is_empty())
  expect ids(found).retelling
    == retelling.sorted_by(other => -retold[other].sum(chain => chain.0.size))
  for each in found.retelling { expect places(each.retellings) == retold[each.post] }
  if reusing.is_empty() { expect posts.oldest_chained(id) == retelling.min() }

  listed = reusing + retelling
  uncommon = slow.uncommon_words(id)
  shared = words_left.map(other => uncommon.filter(word => other.has(word)))
  alike = slow.ids_where(other => other != id and not listed.has(other) and shared[other].size > 2)
  expect ids(found).alike == alike.sorted_by(other => -shared[other].size)
  for likeness in found.alike {
    expect posts.vocabulary.spell_all(likeness.words) == shared[likeness.post].join(", ")
  }
}

// Opens every post, and the draft.
fn check_against_model(written: [Known], unwanted: [Unwanted] = []) {
  (posts, slow) = (archive_of(written, unwanted), Model.new(written, unwanted))
  expect posts.documents.map(text => text.post) == slow.posts.map(each => each.post)

  own = List.filled_by(written.size, id => slow.own_words(id))
  keys = List.filled_by(written.size, id => slow.key_words(id))
  words_left = List.filled_by(written.size, id => slow.words_left(id))
  for id, text in posts.documents {
    expect posts.vocabulary.spell_all(text.words) == slow.words[id].join(", ")
    expect text.is_discounted == own[id].map(is_own => not is_own)
    check_relatives(posts, slow, own, keys, words_left, id)
  }
}

test "the relatives are those that a slow model finds" (seed: u64) {
  check_against_model(small_blog(seed))
}

test "the model agrees on posts that retell a story" (seed: u64) {
  check_against_model(retold_blog(seed))
}

test "the model agrees when some text is ignored" (seed: u64) {
  for written in [small_blog(seed), retold_blog(seed)] {
    check_against_model(written, unwanted_in(written, seed))
  }
}

test "the model agrees on hundreds of posts, where an uncommon word may be in more" (seed: u64) {
  check_against_model(large_blog(seed))
}

test "the model agrees on posts that have no punctuation" (seed: u64) {
  texts = overlapping_texts(seed)
  check_against_model(List.filled_by(texts.size, id => Known {
    post: post_on("{2001 + id}-01-01", texts[id]),
    sentences: [texts[id].words().map(word => copy word)],
  }))
}

test "two posts don't reuse a passage by linking to or embedding the same thing" {
  (name, markup) = each(
    ("a.txt", "https://www.example.com/2015/03/04/telling-the-bees"),
    ("a.md", "[the [old] chapel](/2015/03/04/telling-the-bees)"),
    ("a.md", `[Here](/a){:target="_blank" rel="noopener noreferrer" class="external"}`),
    ("a.html", "<video src=a.mp4>Your browser does not support the video tag.</video>"),
    ("a.html", `<iframe src=a><a class="big blue link" href="/album/one">One</a></iframe>`),
    (
      "a.html",
      `<script src="a.js"/><div class="separator" style="clear: both; text-align: center">`,
    ),
    ("a.mdx", "import Figure from '../components/Figure.astro'\nimport Note from './Note'"),
  )
  format = post.format_of(name) else panic("it's a post")
  texts = ["Jam", "Fog"].map(subject => post.Post.parse(name, format, "{markup}\n\n{subject}").text)
  expect ids(of(padded_blog(texts), 0)) == Ids {}
}
