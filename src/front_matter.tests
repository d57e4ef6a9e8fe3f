import random
import ./generated { pick }
import ./markup { Grammar }

test "YAML, TOML and bare fields say the same" {
  source = each(
    "---\ntitle: 'Jam: it''s set'\ntags: [plums, \"home made\"]\n---\nText",
    "---\r\ntitle: >\r\n  Jam: it's\r\n  set\r\n# note\r\ntags:\r\n- plums\r\n- home made\r\nimage:\r\n  title: Jar\r\n---\r\nText",
    "+++\ntitle = \"Jam: it's set\"\ntags = [\n  'plums',\n  'home made',\n]\n[image]\ntitle = 'Jar'\n+++\nText",
    "Title: Jam: it's set\nTags: plums, home made\n\nText",
    "Title: Jam: it's set\nTags: plums, home made\nText",
  )
  matter = read(source)
  expect matter.get(:title) == "Jam: it's set" and matter.get(:date) is none
  expect matter.list(:tags) == ["plums", "home made"]
  expect matter.body.trim() == "Text"
}

test "text that only looks like front matter stays in the post" {
  source = each(
    "",
    "Note: it rained\n\nText",
    "---\ntitle: never closed",
    "---\nA rule above\n---\nand below",
  )
  expect read(source).body == source
}

test "a comment, or a field that isn't the post's, doesn't change its date" {
  expect read("---\ndate: \"2015-03-04\" # first\n---").get(:date) == "2015-03-04"
  expect read("+++\ntitle = 'Jam'\n[photo]\ndate = 1950-01-01\n+++").get(:date) is none
}

test "what comes after the tags isn't part of the last one" {
  source = each(
    "---\ntags: [bees] # mine\n---",
    "---\ntags: bees\nlast modified: 2020\n---",
    "+++\ntags = ['bees']\n[author]\n  name = 'Maggie'\n+++",
  )
  expect read(source).list(:tags) == ["bees"]
}

test "a tag in quotes may have a comma" {
  expect read("---\ntags: ['food, drink']\n---").list(:tags) == ["food, drink"]
}

// Ways to write the same title, date and tags, and other lines that mustn't change them.
data Dialect {
  fence: Str,
  titles: List<Str>,
  dates: List<Str>,
  tags: List<Str>,
  others: List<Str>,
  endings: List<Str>,
}

const yaml = Dialect {
  fence: "---",
  titles: [
    "title: Gran's #1 jam",
    "Title: 'Gran''s #1 jam' # it's short",
    "title: >- # folded\n  Gran's #1\n\n  jam",
    "title: \"Gran's\n  #1 jam\"",
  ],
  dates: ["date: 2015-03-04", "date: 2015-03-04 # or so", `date: "2015-03-04"  # or so`],
  tags: [
    `tags: [c#, "food, drink"] # a, b`,
    "tags: c#, 'food, drink'",
    "tags:\n-\n- c#\n- food, drink\n- ",
    "tags: # mine\n- c# # new\n- food, drink",
    "tags:\n  - 'c#'\n  # - old\n  #- older\n\n  - \"food, drink\"",
    "tags: [\n  c#, # new\n  'food, drink'\n]",
  ],
  others: [
    "",
    "# date: 1950-01-01",
    "#tags: no",
    "last modified: 1950-01-01",
    "image.alt: no",
    "catégorie: no",
    "photo:\n  title: no\n  date: 1950-01-01\n  tags:\n  - no",
    "comments:\n- id: 1\n  date: 1950-01-01",
    "excerpt: 'No.\n\n  No, no.\n\n'",
  ],
  endings: ["---", "..."],
}

const toml = Dialect {
  fence: "+++",
  titles: [`title = "Gran's #1 jam"`, `  title="Gran's #1 jam" # it's short`],
  dates: ["date = 2015-03-04", "\tdate = '2015-03-04' # or so"],
  tags: [
    `tags = ["c#", "food, drink"] # a, b`,
    "tags = [\n'c#', # new\n  # 'old',\n  'food, drink',\n]",
  ],
  others: [
    "",
    "# date = 1950-01-01",
    "image.alt = 'no'",
    `"last seen" = 'no'`,
    "aliases = [\n'a:b',\n]",
  ],
  endings: [
    "+++",
    "[author]\n  name = 'no'\n+++",
    "[[photos]]\ntitle = 'no'\ndate = 1950-01-01\ntags = ['no']\n+++",
  ],
}

test "a post has just the title, date and tags that it was given" (seed: u64, given: [Bool; 3]) {
  dialect = if each(true, false) { yaml } else { toml }
  var rng = random.new(seed)
  var lines = rng.sample(dialect.others, 3).map(line => copy line)
  if given[0] { lines.push(pick(edit rng, dialect.titles)) }
  if given[1] { lines.push(pick(edit rng, dialect.dates)) }
  if given[2] { lines.push(pick(edit rng, dialect.tags)) }
  rng.shuffle(edit lines)

  matter = read("{dialect.fence}\n{lines.join("\n")}\n{pick(edit rng, dialect.endings)}\nText")
  expect matter.get(:title) == if given[0] { some("Gran's #1 jam") } else { none }
  expect matter.get(:date) == if given[1] { some("2015-03-04") } else { none }
  expect matter.list(:tags).join("|") == if given[2] { "c#|food, drink" } else { "" }
}

test "the tables in which Zola and Hugo keep a post's own fields are read" {
  source =
    "+++\n[photo]\ntags = ['no']\n[{each("taxonomies", "params", "extra")}]\ntags = ['bees']\n+++"
  expect read(source).list(:tags) == ["bees"]
}

test "a dash in a folded title isn't a list's" {
  expect read("---\ntitle: Jam\n  - a sequel\n---").get(:title) == "Jam - a sequel"
}

test "TOML with none of the post's fields still isn't prose" {
  expect read("+++\n[photo]\ntitle = 'no'\n+++\nText").body.trim() == "Text"
}

test "a rule further down doesn't turn the story above it into front matter" {
  top = each("---\ntitle: Jam\n...", "---\ntitle: Jam", "---\nNote: it rained")
  expect read("{top}\n\nMy story.\n\n---\n\nThe end.").body.contains("My story.")
}

const story_blocks: List<Str> = ["§", "§\n§", "---", "§\n---", "...", "@: §", "- §", "# §", "    §"]

test "whatever a post opens with, all of its story is left" (seed: u64) {
  grammar = Grammar { inline: ["@", "@: @", "@ = @"], blocks: story_blocks, between_blocks: "\n\n" }
  story = "{each("So", "“So”", "*So*", "1984")} it began.\n\n{grammar.sample(seed).source}"
  top = each(
    "",
    "---",
    "---\nNote: it rained",
    "---\n\n# Jam\n\nShe said: it rained",
    "---\ndate: 2015-03-04",
    "---\ndate: 2015-03-04\n---",
    "---\ndate: 2015-03-04\n...",
    "+++\ndate = 2015-03-04\n+++",
    "Date: 2015-03-04",
  )
  source = "{top}\n\n{story}"
  expect read(source).body.ends_with(story)
}

// What a quoted value may have on a line of its own.
const quoted_lines: List<Str> = [
  "",
  "and swarms",
  "  # no, é",
  "title: no",
  "draft: true",
  "date = 1950-01-01",
  "published = false",
  "[My hive](/x) swarmed.",
  "[photo]",
  "- no",
  "...and so",
  "---",
  "+++",
  `Gran's "bees"`,
  `C:\`,
]

// Writes some of those lines in one kind of quotes, with whatever escapes it needs.
fn quoted(edit rng: random.Rng, is_toml: Bool) -> Text {
  text = List.filled_by(rng.between(1, 4), _ => pick(edit rng, quoted_lines)).join("\n")
  escaped = text.replace(`\`, `\\`).replace(`"`, `\"`)
  match (rng.chance(0.5), is_toml) {
    (true, true) => "'''{text}'''"
    (false, true) => "\"\"\"{escaped}\"\"\""
    (true, false) => "'{text.replace("'", "''")}'"
    (false, false) => "\"{escaped}\""
  }
}

// Fields that the program doesn't use. "@" stands for a quoted value.
const other_yaml: List<Str> = [
  "summary: @",
  "'last seen': @ # it's \"old",
  "excerpt:\n  @",
  "photo:\n  alt: @\n  \"draft\": true",
  "comments:\n- @\n- text: @\n  title: no",
  "aliases: [@, # it's old\n  \{a: @}]",
  "# note: \"no",
  "intro: Rock, 'n roll\n  \"and so",
  "teaser: |\n  'Tis so\n\n  a: \"b",
  "size: 6\"",
  "hosts: the Joneses'",
]

const other_toml: List<Str> = [
  "summary = @",
  "  'last seen' = @ # it's \"old",
  "aliases = [@, # it's old\n  @,\n]",
  "photo = \{ alt = @ }",
  "sizes = [\n[1, 2],\n[3]\n]",
  "# note = \"no",
  `folder = 'C:\'`,
]

const other_bare: List<Str> = [
  "Author: Maggie",
  "Cover image: a.jpg",
  "Gran's own photo (2): https://x.example/a.jpg",
  "Summary: All about\n    my bees\n\tDraft: true",
  "Last seen: 10:30\n  or so",
]

test "each field is read, whatever other fields are around it" (seed: u64, is_draft: Bool) {
  (fence, separator, others) =
    each(("---\n", ": ", other_yaml), ("+++\n", " = ", other_toml), ("", ": ", other_bare))
  var rng = random.new(seed)
  var fields = List<Text>()
  for other in rng.sample(others, 4) {
    fields.push(other.replace("@", quoted(edit rng, fence == "+++\n")))
  }

  for (name, value) in [("title", "'Jam'"), ("date", "2015-03-04"), ("draft", "{is_draft}")] {
    quote = pick(edit rng, ["", "'", `"`])
    fields.push("{quote}{name}{quote}{separator}{value}")
  }

  rng.shuffle(edit fields)
  fields.push("category{separator}'bees'")
  indent: Text = if fence.is_empty() { "" } else { pick(edit rng, ["", " ", "    "]) }
  lines = indent + fields.join("\n").replace("\n", "\n{indent}")

  matter = read("{fence}{lines}\n{fence}Gran said: 'Text\"")
  expect (matter.get(:title), matter.get(:date)) == (some("Jam"), some("2015-03-04"))
  expect matter.list(:category) == ["bees"] and matter.is_unpublished() == is_draft
  expect matter.body.trim() == "Gran said: 'Text\""
}

test "a field that the program uses may have a quoted value of several lines" {
  source = each(
    "---\ntitle: \"Jam:\n\n# 1 \\\"set\\\"\" # so\ntags:\n- 'home\n- made'\n---",
    "+++\ntitle = \"\"\"\nJam: # 1\n\"set\"\"\"\" # so\ntags = ['''\nhome\n- made''']\n+++",
  )
  expect read(source).get(:title) == `Jam: # 1 "set"`
  expect read(source).list(:tags) == ["home - made"]
}

test "a quote that's never closed hides no field, and none of the story" {
  opening = each("'Tis the season", `"Bees`, "[Bees", `"Bees" and "wasps`)
  later = each("", "tags: ['a', \"b\"]\n", "color: '#fff'\nink: \"#000\"\n")
  story = each("Jam", "The Joneses'\n\nJam\n\n---\n", "It's 6\"\n")
  matter = read("---\ntitle: {opening}\ndraft: true\n{later}---\n{story}")
  expect matter.is_unpublished() and matter.body == "\n{story}"
}

test "after bare fields, a line is prose unless a field that the program uses follows it" {
  story = each(
    "Gran said: no",
    "    Once more",
    "Gran said: no\nMe: Why?\n    So",
    "Gran said: no\n\nDate: 2015-03-04",
    "Gran said: no\nSo it goes\nDate: 2015-03-04",
    "It rained. Gran said: no\nDate: 2015-03-04",
    "=)\nDate: 2015-03-04",
    "We met at 10:30\nDate: 2015-03-04",
    "See it at https://x.example\nDate: 2015-03-04",
    "\"No\": she said",
  )
  expect read("Title: Bees\nAuthor: Maggie\n{story}\n").body == "{story}\n"
}
