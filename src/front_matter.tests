test "YAML, TOML and bare fields say the same" {
  source = each(
    "---\ntitle: 'Jam: it''s set'\ntags: [plums, \"home made\"]\n---\nText",
    "---\r\ntitle: >\r\n  Jam: it's\r\n  set\r\n# note\r\ntags:\r\n- plums\r\n- home made\r\nimage:\r\n  title: Jar\r\n---\r\nText",
    "+++\ntitle = \"Jam: it's set\"\ntags = [\n  'plums',\n  'home made',\n]\n[image]\ntitle = 'Jar'\n+++\nText",
    "Title: Jam: it's set\nTags: plums, home made\n\nText",
    "Title: Jam: it's set\nTags: plums, home made\nText",
  )
  matter = read(source)
  expect matter.get("title") == "Jam: it's set" and matter.get("date") is none
  expect matter.list("tags") == ["plums", "home made"]
  expect matter.body.trim() == "Text"
}

test "text that only looks like front matter stays in the post" {
  source = each(
    "",
    "Note: it rained\n\nText",
    "---\ntitle: never closed",
    "---\nA rule above\n---\nand below",
  )
  expect read(source).body == source
}

test "a comment, or a field that isn't the post's, doesn't change its date" {
  expect read("---\ndate: \"2015-03-04\" # first\n---").get("date") == "2015-03-04"
  expect read("+++\ntitle = 'Jam'\n[photo]\ndate = 1950-01-01\n+++").get("date") is none
}

test "what comes after the tags isn't part of the last one" {
  source = each(
    "---\ntags: [bees] # mine\n---",
    "---\ntags: bees\nlast modified: 2020\n---",
    "+++\ntags = ['bees']\n[author]\n  name = 'Maggie'\n+++",
  )
  expect read(source).list("tags") == ["bees"]
}

test "a tag in quotes may have a comma" {
  expect read("---\ntags: ['food, drink']\n---").list("tags") == ["food, drink"]
}
