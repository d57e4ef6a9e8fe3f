fn parse(name: Str, source: Str) -> Post { Post.parse(name, :markdown, source) }

test "front matter wins over the heading and the file's name" {
  post = parse(
    "2020-01-01.md",
    "---\ntitle: Jam\ndate: 2015-03-04\ntags: Plums, food\ncategory: FOOD\n---\n# Jelly\nA\n\nB",
  )
  expect (post.title, post.date_label(), post.text) == ("Jam", "2015-03-04", "Jelly\nA\nB")
  expect post.tags == ["plums", "food"] and post.year() == some(2015)
}

test "the heading and the file's name fill in what's missing" {
  expect parse("a.md", "# Jelly").title == "Jelly" and parse("a.md", "").title == "a.md"
  expect parse("2020-01-01.md", "---\ndate: soon\n---").date_label() == "2020-01-01"
  expect parse("a.md", "").date_label() == "undated"
}

test "a draft has no date" {
  draft = parse("2001-01-01.md", "").into_draft()
  expect draft.published is none and draft.date_label() == "draft"
}

test "a heading that repeats the title isn't part of the text" {
  expect parse("a.md", each("# Jam\nA", "Title: Jam\n\n# JAM!\nA")).text == "A"
}

test "lines may end as on any system" {
  post = parse("a.md", "Date: 2015-03-04\n# Jam\nA\nB\n\nC".replace("\n", each("\n", "\r\n", "\r")))
  expect (post.title, post.date_label(), post.text) == ("Jam", "2015-03-04", "A B\nC")
}
