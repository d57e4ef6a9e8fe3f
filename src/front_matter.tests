test "YAML, TOML and bare fields say the same" {
  source = each(
    "---\ntitle: 'Jam: it''s set'\ntags: [plums, \"home made\"]\n---\nText",
    "---\r\ntitle: >\r\n  Jam: it's\r\n  set\r\n# note\r\ntags:\r\n- plums\r\n- home made\r\nimage:\r\n  title: Jar\r\n---\r\nText",
    "+++\ntitle = \"Jam: it's set\"\ntags = [\n  'plums',\n  'home made',\n]\n[image]\ntitle = 'Jar'\n+++\nText",
    "Title: Jam: it's set\nTags: plums, home made\n\nText",
    "Title: Jam: it's set\nTags: plums, home made\nText",
  )
  matter = read(source)
  expect matter.get("title") == "Jam: it's set" and matter.get("date") is none
  expect matter.list("tags") == ["plums", "home made"]
  expect matter.body.trim() == "Text"
}

test "text that only looks like front matter stays in the post" {
  source = each(
    "",
    "Note: it rained\n\nText",
    "---\ntitle: never closed",
    "---\nA rule above\n---\nand below",
  )
  expect read(source).body == source
}
