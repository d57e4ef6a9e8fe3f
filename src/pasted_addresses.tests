import random
import ./generated { pick }
import ./markup { Grammar, words_in }
import ./plain_text
import ./web_page

const addresses: List<Str> = [
  "@",
  "https://no.example/2015/03/no-no?no=1&no#no",
  "@ (HTTP://no.example/no_(no)), @",
  "@:http://no.example—@",
  `"www.no.example/no"@`,
  "<https://no.example>@",
  "@://@",
]

test "the words around an address are kept, and none of its own" (seed: u64) {
  sample = Grammar { inline: addresses, blocks: ["§", "§\n§"], between_blocks: "\n\n" }.sample(seed)
  expect words_in(plain_text.read(sample.source)) == sample.words
}

test "what only looks like an address is kept" {
  text = each("Awww.So sweet", "It's on the www. Or was", "http: a protocol", "Type https:// first")
  expect plain_text.read(text).paragraphs == [text]
}

test "an address has all of the brackets that it opens, and ends at any other" (seed: u64) {
  var rng = random.new(seed)
  paths = ["/no", "_(no)", "[no]", `{no}`, "((no)no)", "([no])", "?no=1"]
  address = pick(edit rng, ["www.no.example", "https://no.example"])
    + List.filled_by(rng.below(4), _ => pick(edit rng, paths)).join("")
  around = each("one(@)two", "one[@]two", `one{@}two`, "(one [@])two", "one @.)two", "(@)one(@)two")
  source = around.replace("@", address)
  found = each(plain_text.read(source), web_page.read(source))
  expect words_in(found) == ["one", "two"]
}
