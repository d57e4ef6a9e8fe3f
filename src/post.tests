import random
import ./generated { pick, spelled, word }
import ./words { Vocabulary }

fn parse(name: Str, source: Str) -> Post { Post.parse(name, :markdown, source) }

test "front matter wins over the heading and the file's name" {
  post = parse(
    "2020-01-01.md",
    "---\ntitle: Jam\ndate: 2015-03-04\ntags: Plums, food\ncategory: FOOD\n---\n# Jelly\nA\n\nB",
  )
  expect (post.title, post.date_label(), post.text) == ("Jam", "2015-03-04", "Jelly\nA\nB")
  expect post.tags == ["plums", "food"] and post.year() == some(2015)
}

test "the heading and the file's name fill in what's missing" {
  expect parse("a.md", "# Jelly").title == "Jelly" and parse("a.md", "").title == "a.md"
  expect parse("2020-01-01.md", "---\ndate: soon\n---").date_label() == "2020-01-01"
  expect parse("a.md", "").date_label() == "undated"
}

test "a draft has no date" {
  draft = parse("2001-01-01.md", "").into_draft()
  expect draft.published is none and draft.date_label() == "draft"
}

test "a heading that repeats the title isn't part of the text" {
  expect parse("a.md", each("# Jam\nA", "Title: Jam\n\n# JAM!\nA")).text == "A"
}

test "lines may end as on any system" {
  post = parse("a.md", "Date: 2015-03-04\n# Jam\nA\nB\n\nC".replace("\n", each("\n", "\r\n", "\r")))
  expect (post.title, post.date_label(), post.text) == ("Jam", "2015-03-04", "A\x0bB\nC")
}

// Writes fields in one of their forms, in any order and letter case, and with any quotes.
fn written_fields(edit rng: random.Rng, take fields: List<(Str, Str)>) -> Text {
  if fields.is_empty() { return "" }
  (fence, separator) = [("---\n", ": "), ("+++\n", " = "), ("", ": ")][rng.below(3)]
  rng.shuffle(edit fields)
  var lines = ""
  for (name, value) in fields {
    quote = pick(edit rng, ["", "'", `"`])
    comment = if fence.is_empty() { "" } else { pick(edit rng, ["", " # so far", " #wip"]) }
    line = "{name}{separator}{quote}{value}{quote}{comment}\n"
    for char in line.chars {
      lines.add(if rng.chance(0.3) { "{char}".upper_ascii() } else { "{char}" })
    }
  }

  "{fence}{lines}{fence}\n"
}

test "a post has no date if it's marked unpublished, and no other mark takes its date" (seed: u64) {
  var rng = random.new(seed)
  var fields = List<(Str, Str)>()
  (draft, published) = (each("", "true", "false", "true story"), each("", "true", "false"))
  is_unpublished = draft == "true" or published == "false"
  if draft != "" { fields.push(("draft", draft)) }
  if published != "" { fields.push(("published", published)) }
  if not is_unpublished or rng.chance(0.5) { fields.push(("title", "Jam")) }
  if is_unpublished and rng.chance(0.5) { fields.push(("date", "2012-01-01")) }

  source = written_fields(edit rng, fields) + "Text"
  post = Post.parse("2013-01-01", each(Format.all), source)
  expect post.date_label() == if is_unpublished { "undated" } else { "2013-01-01" }
  expect post.text == "Text" and not post.is_draft
}

test "an opening line that only looks like such a mark is prose" {
  text = each("Draft: the first of many", "Published: at last")
  expect parse("2013-01-01.md", "{text}\n\nJam").text == "{text}\nJam"
}

type Statement = missing | unreadable | readable

// The six places are the date field, the path, pubDate, publishDate, the meta tag and <time>.
test "a post has the first readable date that it states" (seed: u64, stated: [Statement; 6]) {
  var rng = random.new(seed)
  given = List.filled_by(6, at => match stated[at] {
    :missing => Text()
    :unreadable => "03/04/2015"
    :readable if at == 1 => "2011-03-04"
    :readable =>
      pick(edit rng, ["@-03-04", "March 4, @", "@-03-04T10:00:00+00:00"]).replace("@", "201{at}")
  })

  var fields = List<(Str, Str)>()
  for (name, at) in [("date", 0), ("pubDate", 2), ("publishDate", 3)] {
    if given[at] != "" { fields.push((name, given[at])) }
  }

  is_unpublished = rng.chance(0.2)
  if is_unpublished { fields.push(("draft", "true")) }

  // The dates in 1999 aren't the post's.
  var page: List<Text> = [
    `<meta property="article:modified_time" content="1999-01-01">`,
    `<nav><p><time datetime="1999-01-01">Then</time></nav>`,
    `<!-- <time datetime="1999-01-01"> --><script>"<time datetime='1999-01-01'>"</script>`,
    `<time>1999-01-01</time><ins datetime="1999-01-01">Jam</ins>`,
  ]
  if given[4] != "" {
    page.push(
      "<META content='{given[4]}' {pick(edit rng, ["property", "name"])}=article:published_time />"
    )
  }

  if given[5] != "" {
    page.push("<time class=x DATETIME=' {given[5]}'><time datetime=1999-01-01>")
  }

  rng.shuffle(edit page)

  // Except after a flag, a comment has a space after its "#".
  source = written_fields(edit rng, fields).replace("#", "# ") + page.join("\n")
  format = each(Format.all)
  first = stated[..if format is :html { 6 } else { 4 }].find(:readable)
  expect Post.parse("{given[1]}-jam", format, source).date_label()
    == if first is some(at) and not is_unpublished { "201{at}-03-04" } else { "undated" }
}

fn sentence_sizes(post: Post) -> List<Size> {
  var vocabulary = Vocabulary.new()
  vocabulary.read(post.text).sentences.map(sentence => sentence.size())
}

// In these, "@" stands for a line's words. None of them adds a word or hides a comma.
const plain_lines: List<Str> = ["@", "  @", "— @", "*@*"]

const markdown_lines: List<Str> =
  plain_lines + ["_@_", "<b class=no>@</b>", "[@](/no-no-no\n'No no')", "![no no no](no.png)@"]

const plain_breaks: List<Str> = ["\n", "  \n", "\r\n"]
const markdown_breaks: List<Str> = plain_breaks + ["\\\n", "<br>", "<BR />\n", "\n<br/>", "\n> "]

test "a line ends its sentence just if it has a stop, or is short and has no comma" (seed: u64) {
  (format, lines, breaks) = each(
    (Format.plain, plain_lines, plain_breaks),
    (Format.markdown, markdown_lines, markdown_breaks),
  )
  var rng = random.new(seed)
  var source = "", sizes = List<Size>(), has_ended = true
  for number in 0..8 {
    if number > 0 { source.add(pick(edit rng, breaks)) }
    keys = List.filled_by(rng.between(1, 5), _ => spelled(edit rng, word(rng.below(100))))
    end = pick(edit rng, ["", "", ",", ".", ";", " —"])
    source.add(
      pick(edit rng, lines).replace("@", keys.join(pick(edit rng, [" ", ", ", "-"])) + end)
    )

    if has_ended { sizes.push(0) }
    sizes[sizes.size - 1] += keys.size
    has_ended = end == "." or (keys.size < 4 and end != ",")
  }

  post = Post.parse("a", format, source)
  expect sentence_sizes(post) == sizes
  expect not post.text.has('\n')
}

test "a line with no words ends a sentence, unless that has just had a comma" {
  between = each("<br><br>", "\n![](a.jpg)\n", "\nwww.x.example\n")
  expect sentence_sizes(parse("a.md", "See you next week{between}Maggie")) == [4, 1]
  expect sentence_sizes(parse("a.md", "Love,{between}Maggie")) == [2]
}

test "a line break in HTML's source ends no sentence" {
  expect sentence_sizes(Post.parse("a.html", :html, "<p>Love, Maggie\nPS Jam")) == [4]
}
