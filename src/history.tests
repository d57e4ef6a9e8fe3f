import random
import ./generated { Known, Unwanted, archive_of, small_blog, unwanted_in }
import ./model { Model }
import ./post { Post }
import ./samples { blog, overlapping_texts, padded_blog, post_on, story }

// Follows all of the text of the archive's last post.
fn first_name(written: [Post]) -> Text? {
  posts = Archive.new(written)
  last = posts.documents.size - 1
  source = Appearance { post: last, run: Span { start: 0, end: posts.documents[last].words.size } }
  posts.post(try of(posts, source).first).name
}

test "the first appearance goes by date, and not by the order of the files" {
  written =
    ["2019-01-01", "undated", "9999-01-01", "2014-12-31", "draft"].map(date => post_on(date, story))
  expect first_name(written + [post_on("2001-01-01", "my grandmother")]) == "2014-12-31"
}

test "within a day it goes by the time, and then by the file's name" {
  (morning, evening) = (post_on("2014-01-01 09:00", story), post_on("2014-01-01 21:00", story))
  expect first_name([
    Post { ..evening, name: "a" },
    Post { ..morning, name: "c" },
    Post { ..morning, name: "b" },
  ]) == "b"
}

test "neither the draft nor an undated post is a first appearance" {
  expect first_name([post_on("undated", story), post_on("draft", story)]) is none
}

test "a post that has only a piece of the passage is listed apart" {
  longer = "{story} until the war"
  posts = padded_blog([
    "once {story} again",
    "so {longer}",
    "once {longer}",
    "once my grandmother kept her bees behind the old",
  ])
  found = of(posts, Appearance { post: 2, run: posts.shared_passages(2, 1)[0].left })
  expect found.first == some(1) and found.whole.map(each => each.post) == [1, 2]
  expect found.parts.map(part => posts.documents[part.post].quote(part.run))
    == [story, story.trim_suffix(" chapel")]
  expect of(posts, found.parts[0]).first == some(0)
}

test "a passage is followed back to before there was a sign-off" {
  sign_off = "Thanks as ever for reading."
  posts = blog([story, "{story}. {sign_off}", "{story}. {sign_off}", sign_off, sign_off, sign_off])
  expect of(posts, Appearance { post: 2, run: posts.shared_passages(2, 1)[0].left }).first
    == some(0)
}

// Puts one space around each word, so that a run of words can be searched for as text.
fn spaced(text: Str) -> Text { " {text.words().list().join(" ")} " }

fn spaced_quote(posts: Archive, at: Appearance) -> Text {
  spaced(posts.documents[at.post].quote(at.run))
}

fn check_appearances(texts: [Text]) {
  posts = padded_blog(texts)
  for passage in posts.shared_passages(1, 0) {
    source = Appearance { post: 1, run: passage.left }
    (quoted, found) = (spaced_quote(posts, source), of(posts, source))
    expect found.first == texts.find_where(text => spaced(text).contains(quoted))
    expect found.whole.size == texts.count(text => spaced(text).contains(quoted))
    expect found.whole.all(each => quoted == spaced_quote(posts, each))
    expect found.parts.all(each => quoted.contains(spaced_quote(posts, each)))
  }
}

test "every appearance has the passage's words, or a piece of them" (seed: u64) {
  check_appearances(overlapping_texts(seed))
}

test "extra spaces don't hide an appearance" {
  check_appearances([story.replace(" ", "  "), story])
}

test "the longer of two parts that overlap is listed" {
  posts =
    padded_blog(["long ago {story} x {story} until the war", "long ago {story} until the war"])
  found = of(posts, Appearance { post: 1, run: Span { start: 0, end: 14 } })
  expect found.parts.map(part => posts.documents[0].quote(part.run)) == ["{story} until the war"]
}

// Follows each passage of the last post.
fn check_parts(written: [Known], unwanted: [Unwanted] = []) {
  (posts, slow) = (archive_of(written, unwanted), Model.new(written, unwanted))
  own = List.filled_by(written.size, id => slow.own_words(id))
  id = written.size - 1
  for other in 0..id {
    for passage in posts.shared_passages(id, other) {
      traced = slow.words[id][passage.left.start..passage.left.end]
      expected = slow
        .ids_where(post => not model.has_run(slow.words[post], traced))
        .map(post => (post, slow.longest_part(own, id, passage.left, post)))
        .filter(((_, size)) => size > 0)
      found = of(posts, Appearance { post: id, run: passage.left })
      expect found.parts.map(part => (part.post, Int(part.run.size()))) == expected
    }
  }
}

test "each post that has only part of a passage is listed, with its longest part" (seed: u64) {
  check_parts(small_blog(seed))
}

test "ignored text doesn't count toward a part" (seed: u64) {
  written = small_blog(seed)
  check_parts(written, unwanted_in(written, seed))
}

test "a passage's first appearance may be inside ignored text" {
  posts = padded_blog(["{story} until the war", story, story], ["{story} until the war"])
  found = of(posts, Appearance { post: 2, run: posts.shared_passages(2, 1)[0].left })
  expect found.first == some(0) and found.whole.map(each => each.post) == [0, 1, 2]
}

test "the longest part is found among several tellings of a story" (seed: u64) {
  var rng = random.new(seed)
  told = List.filled_by(30, at => "w{at}")
  pieces = List.filled_by(6, _ => copy told[rng.below(15)..].first_items(rng.between(7, 20)))
  check_parts([
    Known {
      post: post_on("2001-01-01", pieces.map(piece => piece.join(" ")).join(". ")),
      sentences: pieces,
    },
    Known { post: post_on("2002-01-01", told.join(" ")), sentences: [told] },
    Known { post: post_on("2003-01-01", ""), sentences: [] },
    Known { post: post_on("2004-01-01", ""), sentences: [] },
    Known { post: post_on("draft", told.join(" ")), sentences: [told] },
  ])
}
