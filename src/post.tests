import random
import ./generated { pick }

fn parse(name: Str, source: Str) -> Post { Post.parse(name, :markdown, source) }

test "front matter wins over the heading and the file's name" {
  post = parse(
    "2020-01-01.md",
    "---\ntitle: Jam\ndate: 2015-03-04\ntags: Plums, food\ncategory: FOOD\n---\n# Jelly\nA\n\nB",
  )
  expect (post.title, post.date_label(), post.text) == ("Jam", "2015-03-04", "Jelly\nA\nB")
  expect post.tags == ["plums", "food"] and post.year() == some(2015)
}

test "the heading and the file's name fill in what's missing" {
  expect parse("a.md", "# Jelly").title == "Jelly" and parse("a.md", "").title == "a.md"
  expect parse("2020-01-01.md", "---\ndate: soon\n---").date_label() == "2020-01-01"
  expect parse("a.md", "").date_label() == "undated"
}

test "a draft has no date" {
  draft = parse("2001-01-01.md", "").into_draft()
  expect draft.published is none and draft.date_label() == "draft"
}

test "a heading that repeats the title isn't part of the text" {
  expect parse("a.md", each("# Jam\nA", "Title: Jam\n\n# JAM!\nA")).text == "A"
}

test "lines may end as on any system" {
  post = parse("a.md", "Date: 2015-03-04\n# Jam\nA\nB\n\nC".replace("\n", each("\n", "\r\n", "\r")))
  expect (post.title, post.date_label(), post.text) == ("Jam", "2015-03-04", "A B\nC")
}

// Writes fields in one of their forms, in any order and letter case, and with any quotes.
fn written_fields(edit rng: random.Rng, take fields: List<(Str, Str)>) -> Text {
  if fields.is_empty() { return "" }
  (fence, separator) = [("---\n", ": "), ("+++\n", " = "), ("", ": ")][rng.below(3)]
  rng.shuffle(edit fields)
  var lines = ""
  for (name, value) in fields {
    quote = pick(edit rng, ["", "'", `"`])
    comment = if fence.is_empty() { "" } else { pick(edit rng, ["", " # so far", " #wip"]) }
    line = "{name}{separator}{quote}{value}{quote}{comment}\n"
    for char in line.chars {
      lines.add(if rng.chance(0.3) { "{char}".upper_ascii() } else { "{char}" })
    }
  }

  "{fence}{lines}{fence}\n"
}

test "a post has no date if it's marked unpublished, and no other mark takes its date" (seed: u64) {
  var rng = random.new(seed)
  var fields = List<(Str, Str)>()
  (draft, published) = (each("", "true", "false", "true story"), each("", "true", "false"))
  is_unpublished = draft == "true" or published == "false"
  if draft != "" { fields.push(("draft", draft)) }
  if published != "" { fields.push(("published", published)) }
  if not is_unpublished or rng.chance(0.5) { fields.push(("title", "Jam")) }
  if is_unpublished and rng.chance(0.5) { fields.push(("date", "2012-01-01")) }

  source = written_fields(edit rng, fields) + "Text"
  post = Post.parse("2013-01-01", each(Format.all), source)
  expect post.date_label() == if is_unpublished { "undated" } else { "2013-01-01" }
  expect post.text == "Text" and not post.is_draft
}

test "an opening line that only looks like such a mark is prose" {
  text = each("Draft: the first of many", "Published: at last")
  expect parse("2013-01-01.md", "{text}\n\nJam").text == "{text}\nJam"
}
