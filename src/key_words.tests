import ./archive { Archive }
import ./generated { archive_of, small_blog }
import ./model { Model }
import ./samples { blog, padded_blog, post_on }

fn spelled(posts: Archive, id: Size) -> List<Text?> {
  keys = posts.key_words[id]
  List.filled_by(keys.words.size, at => if keys.has_at(at) {
    some(copy posts.vocabulary.spelling(keys.words[at]))
  } else {
    none
  })
}

fn in_first(posts: Archive) -> Text { spelled(posts, 0).filter_map(word => word).join(" ") }

test "everyday words and numbers aren't key words" {
  expect in_first(padded_blog(["My 3rd hive didn't have 1,000 Bees in 1947"])) == "3rd hive bees"
}

test "a key word needn't be uncommon, but it can't be in most posts" {
  half = List.filled(10, copy "quince medlar")
  expect in_first(blog(half + ["medlar"] + List.filled(9, Text()))) == "quince"
}

test "the draft doesn't put a word in most posts" {
  expect in_first(Archive.new([post_on("2001-01-01", "sloe"), post_on("draft", "sloe")])) == "sloe"
}

test "a key word may be used fifty times, and no more" {
  posts = padded_blog(["sloe ".repeat(50) + "rowan ".repeat(51)])
  expect in_first(posts) == "sloe ".repeat(50).trim()
}

test "an ignored word is a key word elsewhere, and its ignored uses are among the fifty" {
  text = "Sloe gin, rowan gin. {"sloe ".repeat(49)}{"rowan ".repeat(50)}"
  expect in_first(padded_blog([text], ["sloe gin rowan gin"])) == "sloe ".repeat(49).trim()
}

test "ignored text can put a word in most posts" {
  expect in_first(blog(["quince sloe", "sloe gin", ""], ["sloe gin"])) == "quince"
}

test "the key words are those that a slow model finds" (seed: u64) {
  written = small_blog(seed)
  (posts, slow) = (archive_of(written), Model.new(written))
  for id in 0..written.size { expect spelled(posts, id) == slow.key_words(id) }
}
