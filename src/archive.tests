import ./samples { blog, padded_blog, post_on, story }

// Returns what the first two posts share, as each of them has it.
fn shared(posts: Archive) -> List<(Text, Text)> {
  posts.shared_passages(0, 1).map(
    passage => (posts.documents[0].quote(passage.left), posts.documents[1].quote(passage.right))
  )
}

test "posts are kept by date, with the undated ones and the draft last" {
  posts =
    Archive.new(["draft", "9999-12-31", "undated", "1960-05-01"].map(date => post_on(date, "")))
  expect posts.documents.map(text => text.post.date_label())
    == ["1960-05-01", "9999-12-31", "undated", "draft"]
}

test "a passage ignores case, punctuation and paragraphs" {
  posts = padded_blog([
    "Once {story} too.",
    "Oh, MY grandmother!\nKept her bees -- behind the (old) chapel.",
  ])
  expect shared(posts) == [(story, "MY grandmother! Kept her bees -- behind the (old) chapel")]
}

test "eight words are a passage, and seven aren't" {
  expect shared(padded_blog(["a b c d e f g h", "a b c d e f g h"])).size == 1
  expect shared(padded_blog(["a b c d e f g h", "a b c d e f g x h"])).is_empty()
}

test "passages may be in a different order, and the longest match is used" {
  posts =
    padded_blog(["a b c d e f g h i x {story}", "{story} y a b c d e f g h z a b c d e f g h i"])
  expect shared(posts) == [("a b c d e f g h i", "a b c d e f g h i"), (story, story)]
}

const sign_off = "Thanks for reading, and do write to tell me what you think."

test "a sign-off isn't a passage, and doesn't help seven words to be one" {
  text = "a b c d e f g. {each(sign_off, "Love, Maggie", "Maggie")}"
  expect shared(blog([text, text, text.trim_prefix("a b c d e f g."), ""])).is_empty()
}

test "a passage leaves out the sign-off beside it" {
  text = "{sign_off} {story} {sign_off}"
  expect shared(blog([text, text, sign_off, ""])) == [(story, story)]
}

test "a pet phrase doesn't cut a passage in two" {
  text = "a b c d as it so happens e f g h"
  expect shared(blog([text, text, "as it so happens", ""])) == [(text, text)]
}

test "a pet phrase where two passages overlap doesn't hide the second" {
  (first, second) = ("a b c d e f g as it so happens h", "b c d e f g as it so happens h i")
  posts = blog(["{first} i", "{first} x {second} y", "as it so happens", ""])
  expect shared(posts) == [(first, first), (second, second)]
}

test "the draft isn't counted among most posts" {
  posts = Archive.new([post_on("2001-01-01", story), post_on("draft", story)])
  expect shared(posts) == [(story, story)]
}

test "one word over and over is one passage" {
  expect shared(padded_blog(["la ".repeat(5000), "la ".repeat(6000)])).size == 1
}

test "a passage that overlaps the one before is shown from its start" {
  (first, second) = ("long ago {story}", "{story} until the war")
  posts = padded_blog(["long ago {second}", "{first} x {second}"])
  expect shared(posts) == [(first, first), (second, second)]
}

test "ignored text is left off a passage's ends, and doesn't help seven words to be one" {
  (long, short) = ("{sign_off} {story} {sign_off}", "a b c d {sign_off} e f g")
  expect shared(padded_blog([long, long], [sign_off])) == [(story, story)]
  expect shared(padded_blog([short, short], [sign_off])).is_empty()
}

test "ignored text doesn't cut a passage in two" {
  text = "a b c d {sign_off} e f g h"
  expect shared(padded_blog([text, text], [sign_off])) == [(text, text)]
}

test "a text to ignore is missing unless a post or the draft has all of it" {
  written = [post_on("2001-01-01", "Quince jelly"), post_on("draft", "Sloe gin")]
  posts = Archive.new(written, ["QUINCE!", "Quince jam", "sloe-gin", "jelly sloe", "2001"])
  expect posts.missing_texts().keys() == ["Quince jam", "jelly sloe", "2001"]
}

test "ignored text still counts toward what most posts have" {
  part = sign_off.trim_suffix(" you think.")
  expect shared(blog([part, part, sign_off, ""], [sign_off])).is_empty()
}
