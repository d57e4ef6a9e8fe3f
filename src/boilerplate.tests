import ./words { Vocabulary }

// Returns the words of the first post that are boilerplate.
fn marked(texts: [Str]) -> Text {
  var vocabulary = Vocabulary.new()
  posts = texts.map(text => vocabulary.read(text))
  var found = List<Text>()
  for at, is_marked in Boilerplate.of(posts).marks(posts[0].words) {
    if is_marked { found.push(vocabulary.spelling(posts[0].words[at])) }
  }

  found.join(" ")
}

test "a sign-off is marked wherever it is, and the words beside it aren't" {
  texts = ["jam so thanks for reading my blog and bye", "Thanks for reading, my blog! PS", "bees"]
  expect marked(texts) == "thanks for reading my blog"
}

test "half of the posts aren't most of them, and nor is the only one" {
  expect marked(["a b c d", "a b c d", "e", "f"]) == ""
  expect marked(["a b c d", "a b c d", "a b c d", "e", "f"]) == "a b c d"
  expect marked(["a b c d"]) == ""
}

test "a short sign-off is marked if it's a sentence or ends the post" {
  expect marked(["Jam. Love, Maggie\nPS one", "Bees! Love Maggie. PS two", ""]) == "love maggie"
  expect marked(["jam -- Maggie", "bees -- Maggie", ""]) == "maggie"
}

test "everyday words aren't marked" {
  expect marked(["it was one of the plums", "so one of the bees", "one of the best"]) == ""
}

test "the whole of a short ending is marked anywhere, and its tails only at the end" {
  text = "maggie said love maggie and dear maggie"
  expect marked([text, "jam love maggie", "bees love maggie"]) == "love maggie maggie"
  expect marked(["way out we went out", "on your way out", "on your way out"]) == "out"
}

test "a tail that most posts have as a sentence is marked anywhere" {
  expect marked(["so maggie said", "With love.\nMaggie", "With love.\nMaggie"]) == "maggie"
}

test "a sign-off is marked if some posts end with it, and others have it before a PS" {
  texts = ["so love maggie PS", "jam love maggie", "Fog. Love, Maggie. PS", "a love maggie", ""]
  expect marked(texts) == "love maggie"
}
