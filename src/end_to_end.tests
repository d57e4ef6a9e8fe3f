// Goes from a folder of files, with their encodings, fields and markup, to what the screens show.
import system { FakeDisk }
import ./filter { Filter }
import ./keyboard { check_counts, check_shows, end_key, escape, frame_after, home_key, screen }
import ./on_disk { blog_with_a, name_a, name_b, open, open_with, write_post, write_unrelated_posts }
import ./samples { kept }

with Fs, Disk, FileInfo, FileControl = FakeDisk.new()

const will = "She didn’t know the bees weren’t hers until Gran’s will was read."

// Checks that `old_post` is read as the story of the will, and its cost.
fn warnings_about(old_post: [u8]) -> List<Text> {
  write_post("2015-03-04.md", old_post)
  write_post("2018-03-04.md", will)
  blog = open_with(will)
  expect blog.relatives() == ["2015-03-04.md: 1 of 12 words", "2018-03-04.md: 1 of 12 words"]
  expect blog.timeline()[0] == "2015-03-04.md 2015-03-04 first"
  expect blog.posts.post(0).text == "{will}\nIt cost £5."
  blog.warnings
}

test "one Windows-1252 byte in a UTF-8 post gets a warning, and doesn't hide its passage" {
  expect warnings_about(concat([will, "\n\nIt cost ", [0xa3], "5."]))
    == ["2015-03-04.md mixes UTF-8 with Windows-1252, so some of it may be misread"]
}

test "a post that's wholly in Windows-1252 gets no warning" {
  encoded = will.bytes.replace("’", [0x92])
  expect warnings_about(concat([encoded, "\n\nIt cost ", [0xa3], "5."])).is_empty()
}

fn write_story(name: Str, fields: Str) { write_post(name, "---\n{fields}\n---\n{kept}") }

test "a file that was never published is listed as undated, and isn't the first appearance" {
  write_story("early.md", "date: 2012-01-01\ndraft: true")
  write_story("2013-01-01-bees.md", "published: false")
  write_story("real.md", "date: 2016-03-04\ndraft: false")
  blog = open_with(each("", "---\ndraft: true\n---\n") + kept)
  expect blog.timeline() == [
    "real.md 2016-03-04 first",
    "2013-01-01-bees.md undated",
    "early.md undated",
    "draft.md draft",
  ]
  expect blog.warnings == [
    "2013-01-01-bees.md is unpublished, so it can't be a first appearance",
    "early.md is unpublished, so it can't be a first appearance",
  ]
  expect Filter {}.year_choices(blog.posts).map(choice => choice.label) == ["any", "2020", "2016"]
}

test "a post may state its date in a pubDate field, a meta tag or a time element" {
  write_story("a.md", "pubDate: 2015-03-04")
  write_story("b.md", "date: 2018-03-04\npubDate: 2010-01-01")
  meta = `<meta property="article:published_time" content="2014-03-04T10:00:00+00:00">`
  write_post("c.html", meta + `<time datetime="2001-01-01"></time><p>` + kept)
  menu = `<nav><time datetime="2002-01-01"></time></nav>`
  write_post("d.html", menu + `<time datetime="2013-03-04"></time><p>` + kept)
  blog = open_with(kept)
  expect blog.timeline() == [
    "d.html 2013-03-04 first",
    "c.html 2014-03-04",
    "a.md 2015-03-04",
    "b.md 2018-03-04",
    "draft.md draft",
  ]
  expect blog.warnings.is_empty()
}

fn gallery(ids: Str) -> Text {
  `[gallery type="rectangular" size="medium" link="file" columns="2" ids="@"]`.replace("@", ids)
}

test "WordPress's picture markup isn't the writer's, but a caption's words are" {
  write_post("a.html", "Jam. {gallery("1,2")}")
  write_post("b.md", `[caption id="attachment_2" width="640"]` + "{kept}[/caption] [laughs]")
  write_post("c.md", "[caption this one yourself]")
  blog = open_with("Toast.\n\n{gallery("7,9")}\n\n{kept}\n\n[laughs]")
  expect blog.relatives() == ["b.md: 1 of 11 words"]
  expect blog.posts.documents.any(text => text.post.text == "[caption this one yourself]")
}

test "an escaped apostrophe doesn't hide a repeat" {
  draft = "My grandmother didn't keep her bees behind St Mary's chapel at Llanfair."
  blog = blog_with_a(draft.replace("'", `\'`), draft)
  blog.check_a_is_found(12)
  expect blog.posts.post(0).text == draft
  check_shows(screen(blog.posts, "{escape}/didn't\r"), ["2 of 11 posts", name_b, name_a])
}

test "Markdown's code, plain text and HTML keep their backslashes" {
  (name, around) = each(
    ("2015-03-04.md", each("`@`", "```\n@\n```", "    @")),
    (each("2015-03-04.txt", "2015-03-04.html"), "@"),
  )
  write_post(name, around.replace("@", `didn\'t`))
  expect open_with(kept).posts.post(0).text == `didn\'t`
}

// Each of these has "@" for the value of its draft field.
const marked_fields: List<Str> = [
  "Title: Bees\nCover image: a.jpg\nDraft: @\n\n",
  "Title: Bees\nSummary: All about\n    my bees\nDraft: @\n\n",
  "---\n  title: Bees\n  draft: @\n---\n",
  "---\ntitle: Bees\n\"draft\": @\n---\n",
  "---\ntitle: Bees\nsummary: \"Hives\n\nand swarms\"\ndraft: @\n---\n",
  "+++\ntitle = \"Bees\"\nsummary = \"\"\"\n[My hive](/x) swarmed.\n\"\"\"\ndraft = @\n+++\n",
]

test "a file that's marked unpublished in a less usual form isn't the first appearance" {
  blog = blog_with_a(each(marked_fields).replace("@", "true") + kept)
  expect blog.timeline() == ["{name_b} 2019-03-04 first", "{name_a} undated", "draft.md draft"]
  expect blog.warnings == ["{name_a} is unpublished, so it can't be a first appearance"]
  expect blog.posts.documents.any(text => text.post.name == name_a and text.post.title == "Bees")
}

test "a published post's fields aren't its text, in any of those forms" {
  blog = blog_with_a(each(marked_fields).replace("@", "false") + kept)
  blog.check_a_is_found()
  expect (blog.posts.post(0).title, blog.posts.post(0).text) == ("Bees", kept)
}

test "prose after bare fields isn't a field, and nor is a line in quotes" {
  source = each(
    "Title: Bees\nGran always said: @\nMe: Why?",
    "+++\ntitle = \"Bees\"\nsummary = \"\"\"\ndraft = true\n\"\"\"\n+++\n@",
  )
  blog_with_a(source.replace("@", kept)).check_a_is_found()
}

test "a picture's settings relate no posts" {
  picture = `![](@.jpg){.alignnone .size-medium width="300" height="200" loading="lazy"}`.replace(
    " width",
    each(" width", "\nwidth"),
  )
  write_post(name_a, "{picture.replace("@", "a")}\n\nFigs.")
  check_counts(screen(open_with("{picture.replace("@", "b")}\n\nRain.").posts), 0, 0, 0)
}

test "a link's settings and a named picture don't hide a repeat, and words in braces count" {
  source = each(
    kept.replace("her bees", `[her bees](/x){target="_blank"}`),
    kept.replace("her bees", "her bees ![hive]") + "\n\n[hive]: /a.jpg",
    kept.replace("her bees behind", `[her](/x){bees behind}`),
  )
  blog_with_a(source).check_a_is_found()
}

test "a link inside a passage doesn't hide it" {
  (link, definition) = each(
    (
      "[her bees][1]",
      each(
        `[1]: {% post_url 2014-04-06-first-hive %}`,
        `[1]: {{< ref "first-hive.md" >}}`,
        "[1]:\n  /first-hive",
      ),
    ),
    (`[her bees](/first-hive "Happy :) days")`, ""),
  )
  blog = blog_with_a("{kept.replace("her bees", link)}\n\n{definition}")
  blog.check_a_is_found()
  expect blog.posts.post(0).text == kept
}

test "a link whose label looks like a gallery is a link" {
  write_post(name_a, kept.replace("her bees", "her bees [gallery size=large](/photos)"))
  blog = open_with(kept.replace("her bees", "her bees gallery size large"))
  expect blog.relatives() == ["{name_a}: 1 of 13 words"]
}

test "a pasted address ends at the bracket around it, and not at one of its own" {
  source = each(
    kept.replace("her bees", "her bees https://x.example/Bee_(insect)_facts"),
    "(www.x.example){kept}",
  )
  blog_with_a(source).check_a_is_found()
}

test "an address may have spaces if it begins with a slash" {
  source = each(
    kept.replace("her bees", "[her bees](/my first hive)"),
    kept.replace("her bees", "[her bees][1]") + "\n\n[1]: /my first hive",
  )
  blog_with_a(source).check_a_is_found()
}

test "other words in round brackets after a label are prose" {
  blog = blog_with_a(kept.replace("her bees", "[her bees](my first hive)"))
  expect blog.relatives() == ["{name_b}: 1 of 10 words", "{name_a}: alike"]
  expect blog.timeline()[0] == "{name_b} 2019-03-04 first"
}

test "a code tag doesn't make code in Markdown, and nor does an indent in a quote or a list" {
  (around, shown) = each(
    (each("<code>@</code>", "<pre>@</pre>", ">     @"), "didn't"),
    ("- Jam\n\n        @", "Jam\ndidn't"),
    ("Jam\n\n    @", "Jam\ndidn\\'t"),
  )
  expect blog_with_a(around.replace("@", `didn\'t`)).posts.post(0).text == shown
}

test "a space doesn't separate tags, and a draft field of yes is no mark" {
  blog = blog_with_a("---\ntags: bees family\ndraft: yes\n---\n{kept}")
  blog.check_a_is_found()
  expect blog.posts.post(0).tags == ["bees family"]
}

test "an unpublished post counts among most posts" {
  write_post(name_a, kept)
  write_post("c.md", "---\ndraft: true\n---\n{kept}")
  write_post("2020-01-01.md", "Jam.")
  expect open(kept).relatives().is_empty()

  write_post("2020-01-02.md", "Figs.")
  expect open(kept).relatives() == ["{name_a}: 1 of 10 words", "c.md: 1 of 10 words"]
}

test "End and Home select the last and the first relative, whichever lists they're in" {
  write_post("2016-03-04.md", "Llanfair, chapel, grandmother.")
  posts = blog_with_a(kept).posts
  check_shows(screen(posts, "{end_key}\r"), ["Side by side", "draft.md", "2016-03-04.md"])
  check_shows(screen(posts, "{end_key}{home_key}\r"), ["Side by side", "draft.md", name_a])
}

test "a draft with an unknown extension, or none, is plain text" {
  write_post(name_a, kept)
  write_unrelated_posts()
  linked = kept.replace("her bees", "[her bees](/x)")
  expect open(linked, "draft.md").relatives() == ["{name_a}: 1 of 10 words"]

  blog = open(linked, each("draft.doc", "draft"))
  expect blog.relatives() == ["{name_a}: alike"]
  check_shows(frame_after(blog.posts, ""), ["[her bees](/x)"])
}
