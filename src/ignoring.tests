import ./generated { archive_of, small_blog, unwanted_in }
import ./model { Model }
import ./samples { blog }

// Returns the runs of a text that are ignored.
fn ignored_in(text: Str, ignored: [Text]) -> List<Text> {
  posts = blog([text], ignored)
  posts.documents[0].discounted_runs().map(run => posts.documents[0].quote(run))
}

test "text is ignored wherever it is, whatever its case, punctuation and paragraphs" {
  expect ignored_in("Don't go! Jam. DONT\n(go) tea, don’t-go", ["dont go."])
    == ["Don't go", "DONT (go", "don’t-go"]
}

test "part of it isn't enough" {
  text = each("", "buy my", "my honey", "buy my best honey", "buy my honeycomb", "my honey buy")
  expect ignored_in(text, ["buy my honey"]).is_empty()
}

test "ignored texts may overlap themselves and each other" {
  expect ignored_in("x a b a b a b x", ["a b a"]) == ["a b a b a"]
  expect ignored_in("x a b c d e x", ["a b c d", "a", "b", "d e"]) == ["a b c d e"]
}

test "a pasted address is left out, as it is from a post" {
  expect ignored_in("Jam. Find me at or write", ["Find me at https://example.com/@mag or write"])
    == ["Find me at or write"]
}

test "the ignored and the discounted words are those that a slow model finds" (seed: u64) {
  written = small_blog(seed)
  unwanted = unwanted_in(written, seed)
  slow = Model.new(written, unwanted)
  for id, text in archive_of(written, unwanted).documents {
    expect text.is_ignored == slow.wanted_words(id).map(is_wanted => not is_wanted)
    expect text.is_discounted == slow.own_words(id).map(is_own => not is_own)
  }
}
