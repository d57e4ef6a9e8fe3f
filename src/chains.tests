import ./generated { archive_of, retold_blog, unwanted_in }
import ./model { Model }
import ./samples { padded_blog }

// Each letter is a key word, and each dot is an everyday word.
fn in_words(text: Str) -> Text {
  text.char_list().map(char => if char == '.' { "so" } else { "key{char}" }).join(" ")
}

fn chains_of(left: Str, right: Str, ignored: [Str] = []) -> List<Chain> {
  padded_blog([left, right].map(in_words), ignored.map(in_words)).chains(0, 1)
}

fn spelled(left: Str, right: Str) -> List<Text> {
  chains_of(left, right).map(chain => chain.left.map(at => copy left[at..at + 1]).join(""))
}

test "eight key words in the same order are a chain, and seven aren't" {
  expect spelled("ab.cdxefgh", "a..bcdefygh") == ["abcdefgh"]
  expect spelled("abcdefgh", each("abcdefg", "bacdefgh", "hgfedcba", "")).is_empty()
}

test "ten words of any kind may come between two, in either post, and eleven may not" {
  gap = each(10, 11)
  apart = "abcd{each(".", "x").repeat(gap)}efgh"
  (left, right) = each((apart, "abcdefgh"), ("abcdefgh", apart))
  expect chains_of(left, right).size == Int(gap == 10)
}

test "a word may recur, but each use of it counts once" {
  expect spelled("a.aaaaaaa", "aaaaaaaaaa") == ["aaaaaaaa"]
  expect spelled("aaaaaaa", "aaaaaaaaaa").is_empty() and spelled("aaaaaaaaaa", "aaaaaaa").is_empty()
}

test "the longest chain is taken first, and the others make do with what's left" {
  gap = ".".repeat(11)
  expect spelled("abcdefghijklmnopqrstuvwxyz", "rstuvwxyz{gap}ijklmnopqr{gap}abcdefghi")
    == ["abcdefgh", "ijklmnopqr", "stuvwxyz"]
  expect spelled("abcdefghijklmno", "hijklmno{gap}abcdefgh") == ["abcdefgh"]
}

test "two chains may have the same words of the other post" {
  expect spelled("abcdefghabcdefgh", "abcdefgh") == ["abcdefgh", "abcdefgh"]
}

test "a tie goes by all of the left post's words before any of the right one's" {
  expect spelled("abcdefghi", "abcdefgi{".".repeat(11)}abcdefgh") == ["abcdefgh"]
  expect chains_of("abcdefgh", "aabcddefghh")[0].right == [0, 2, 3, 4, 6, 7, 8, 9]
}

test "a word that's ignored in either post isn't in their chain" {
  (left, right) = each(("abcdefghix", "abcdefghi"), ("abcdefghi", "abcdefghix"))
  expect chains_of(left, right, ["ix"]).map(chain => chain.size()) == [8]
  expect chains_of(left, right, ["hix"]).is_empty()
}

test "ignored words are among the ten that may come between two" {
  gap = each(10, 11)
  apart = "abcd{"x".repeat(gap)}efgh"
  (left, right) = each((apart, "abcdefgh"), ("abcdefgh", apart))
  expect chains_of(left, right, ["x".repeat(gap)]).size == Int(gap == 10)
}

test "the chains are those that a slow model finds" (seed: u64) {
  written = retold_blog(seed)
  unwanted = each([], unwanted_in(written, seed))
  (posts, slow) = (archive_of(written, unwanted), Model.new(written, unwanted))
  keys = List.filled_by(written.size, id => slow.key_words(id))
  for left in 0..keys.size {
    for right in 0..keys.size {
      expect posts.chains(left, right).map(chain => (chain.left, chain.right))
        == model.chains(keys[left], 0, keys[left].size, keys[right])
    }
  }
}
