test "case and punctuation are ignored" {
  expect keys("Well--it's a WELL-known (fact)!") == ["well", "its", "a", "well", "known", "fact"]
  expect keys("“Don’t,” she said") == keys("dont she said")
  expect keys("1,000 bees, 2 hives") == ["1000", "bees", "2", "hives"]
  expect keys(each("", " \n", "... — '' 🐝")).is_empty()
}

test "other alphabets have words too" {
  expect keys("STRASSE Café ΟΔΟΣ") == keys("straße cafe\u{301} οδος")
  expect keys("café") != keys("cafe")
  expect keys("mar\u{ad}malade") == ["marmalade"]
  expect keys("我的blog。") == ["我", "的", "blog"]
}

test "a word's bytes leave out the punctuation around it" {
  text = "'Née' isn't."
  expect tokens(text).map(token => copy text[token.bytes.start..token.bytes.end])
    == ["Née", "isn't"]
}

test "words are in order, and each one's bytes hold just that word" (text: Text) {
  var end = 0
  for token in tokens(text) {
    expect end <= token.bytes.start
    expect keys(text[token.bytes.start..token.bytes.end]) == [token.key]
    end = token.bytes.end
  }
}

const pieces: List<Str> = [
  "a",
  "B",
  "1",
  "ß",
  "É",
  "σ",
  "\u{301}",
  "蜂",
  "'",
  "’",
  ",",
  ".",
  "-",
  " ",
  "\n",
  "\u{ad}",
  "\u{200b}",
]

fn jumble(choices: [u8]) -> Text { choices.map(choice => pieces[choice % pieces.size]).join("") }

test "the text from one word to another has just those words, and the rest has none" (
  choices: [u8; 12],
) {
  text = jumble(choices)
  found = tokens(text)
  var end = 0
  for first, token in found {
    expect keys(text[end..token.bytes.start]).is_empty()
    end = token.bytes.end
    for last in first..found.size {
      expect keys(text[token.bytes.start..found[last].bytes.end]) == keys(text)[first..last + 1]
    }
  }

  expect keys(text[end..]).is_empty()
}

test "no letter or digit is lost" (text: Text) {
  plain = text.bytes.filter(byte => byte < 128).utf8_lossy()
  expect keys(plain).join("").bytes
    == plain.lower_ascii().bytes.filter(byte => byte.is_letter() or byte.is_digit())
}

test "a word that the program shows can be typed in to find it" (choices: List<u8>) {
  shown = keys(jumble(choices))
  expect keys(shown.join(" ")) == shown
}

test "a word has the same number in every text" {
  var vocabulary = Vocabulary.new()
  first = vocabulary.read("Bees sting")
  second = vocabulary.read("Wasps STING")
  expect first.words[1] == second.words[1] and first.words[0] != second.words[0]
  expect vocabulary.spelling(second.words[0]) == "wasps"
}

test "a sentence ends at a stop or with its paragraph" {
  var vocabulary = Vocabulary.new()
  wording = vocabulary.read("A heading\nIs it? Yes, it is... Love, Maggie")
  expect wording.sentences.map(sentence => sentence.size()) == [2, 2, 3, 2]
}

test "the quick count of words agrees with the tokens" (choices: [u8; 12]) {
  (text, count) = (jumble(choices), each(0..6))
  expect are_fewer_than(count, text) == (tokens(text).size < count)
}
