// Goes from posts that retell a story to what the screens show, at 80x24.
import extra/term_ui as ui
import extra/tui { Frame }
import ./archive { Archive }
import ./keyboard {
  check_counts, check_shows, down, frame_after, lit_panes, note_of, screen, text_in, unspaced,
}
import ./post { Post }
import ./samples { again, bees, fruit, more, post_on, titled, unrelated_posts }
import ./screens/styles

const bees_words =
  "kept bees behind chapel Llanfair morning died walked slippers knocked hive door key"

const fruit_words = "Quince medlar damson sloe rowan elder hazel walnut"

// Has post A, the draft and any others, with nine unrelated posts that end with `sign_off`.
fn blog(a: Str, draft: Str, others: [Post] = [], sign_off: Str = "") -> Archive {
  unrelated = unrelated_posts("\n{sign_off}")
  Archive.new(unrelated + others + [titled("A", "2015-03-04", a), titled("Draft", "draft", draft)])
}

fn picked_out(frame: Frame) -> List<Text> { lit_panes(frame, style => style == styles.key_word) }

fn with_passage_and_retelling() -> Archive {
  blog("{bees} Quince, medlar, damson, sloe.", "{bees} And quince and medlar and damson and sloe.")
}

test "a chain with three words outside a passage isn't a retelling" {
  frame = screen(blog("{bees} Quince, medlar, damson.", "{bees} And quince and medlar and damson."))
  check_shows(frame, ["Reuse passages (1)", "1 passage, 32 words  "])
  expect text_in(frame, styles.key_word).is_empty()
}

test "with four it is, and those that aren't lit as a passage are picked out" {
  frame = screen(with_passage_and_retelling())
  check_counts(frame, 1, 0, 0)
  check_shows(frame, ["1 passage, 32 words, 1 retelling "])
  expect text_in(frame, styles.key_word) == "quince medlar damson sloe"
  expect text_in(frame, styles.reuse) == bees.trim_suffix(".")
}

test "side by side, a retelling comes after the passages, with all of its key words picked out" {
  posts = with_passage_and_retelling()
  expect picked_out(screen(posts, "\r")).is_empty()

  frame = screen(posts, "\r{down}")
  check_shows(frame, ["32 words  My grandmother", "19 key words  grandmother kept", "2 of 2"])
  told = "grandmother kept bees behind chapel Llanfair morning grandfather died walked slippers "
    + "knocked hive door key quince medlar damson sloe"
  expect picked_out(frame) == [unspaced(told), unspaced(told.replace("quince", "Quince"))]
  expect text_in(frame, styles.reuse).is_empty()
}

test "a story that's told again from memory is under Retell it, and isn't underlined" {
  posts = blog(bees, again)
  (opened, compared) = (screen(posts), screen(posts, "\r"))
  check_counts(opened, 0, 1, 0)
  check_shows(opened, ["Retell it", "2015-03-04  A", "1 retelling, 13 key words"])
  expect text_in(opened, styles.key_word) == bees_words
  expect picked_out(compared) == [unspaced(bees_words), unspaced(bees_words)]
  expect lit_panes(each(opened, compared), style => style.underline).is_empty()
}

test "it takes eight key words in order, and a number isn't one" {
  check_shows(screen(blog(fruit, more)), ["Retell it (1)", "1 retelling, 8 key words"])
  (a, draft) = each(
    (copy fruit, more.replace("walnut", "pecan")),
    (copy fruit, more.replace("Quince and medlar", "Medlar and quince")),
    (fruit.replace("walnut", "1947"), more.replace("walnut", "1947")),
  )
  check_counts(screen(blog(a, draft)), 0, 0, 1)
}

test "ten words may come between two key words, in either post" {
  gap = each(10, 11)
  apart = fruit.replace("sloe", "sloe{" so".repeat(gap)}")
  check_counts(
    screen(each(blog(apart, more), blog(fruit, apart))),
    0,
    Int(gap == 10),
    Int(gap == 11),
  )
}

test "a word that's used over fifty times in either post isn't a key word" {
  extra = each(49, 50)
  nuts = "{fruit}{" walnut".repeat(extra)}"
  frame = screen(each(blog(nuts, more), blog(more, nuts)))
  check_counts(frame, 0, Int(extra == 49), Int(extra == 50))
}

test "text that's in most posts isn't retold" {
  check_counts(screen(blog("Jam.\n{fruit}", more, sign_off: fruit)), 0, 0, 0)
}

fn with_two_stories() -> Archive {
  blog("{bees}\n{fruit}", "{more}\n{again}", [
    titled("B", "2014-03-04", "{fruit} {fruit.upper_ascii()}"),
  ])
}

test "the most key words come first, and retellings are in the opened post's order" {
  posts = with_two_stories()
  check_shows(screen(posts), [
    "Retell it (2)",
    "2015-03-04  A",
    "2 retellings, 21 key words",
    "2014-03-04  B",
    "1 retelling, 8 key words",
  ])
  check_shows(screen(posts, "\r"), ["Retellings (2)", "8 key words  Quince", "13 key words  kept"])
  expect picked_out(screen(posts, "\r{down}")) == [unspaced(bees_words), unspaced(bees_words)]
  expect picked_out(screen(posts, each("\r", "{down}\r")))
    == [unspaced(fruit_words), unspaced(fruit_words)]
}

test "a long post opens at its retelling, and the paragraphs are lined up there" {
  posts = blog("Jam.\n{fruit}", "{"Filler.\n".repeat(30)}{"Far too many words. ".repeat(99)}{more}")
  expect text_in(screen(posts), styles.key_word) == fruit_words

  compared = screen(posts, "\r").text()
  expect compared.lines().any(row => row.count("Quince") == 2)
  expect not compared.contains("Jam") and not compared.contains("Filler")
}

test "each list has room for a whole row, however long the others are, and Tab visits all three" {
  kinds = [
    (each(1, 2, 6), "so it is as it was to be", "1 passage, 8 words"),
    (each(1, 2, 6), fruit, "1 retelling, 8 key words"),
    (each(1, 2, 6), "@ash @oak @elm", "0ash, 0oak, 0elm"),
  ]
  var others = List.filled(9, post_on("2021-01-01", "")), draft = "{kinds[0].1}. {more}"
  for (count, text, _) in kinds {
    for number in 0..count {
      others.push(post_on("200{number}-01-01", text.replace("@", "{number}")))
    }
  }

  for number in 0..6 { draft.add(" {number}ash {number}oak {number}elm") }
  posts = blog("", draft, others)
  for tabs in 0..4 {
    expect ui.highlighted_text(screen(posts, "\t".repeat(tabs))).contains(kinds[tabs % 3].2)
  }
}

fn with_many_tellings() -> Archive {
  blog(bees, again, [
    titled("B", "2013-03-04", again),
    Post.parse("c.md", :markdown, "---\ntitle: C\ndate: 2010-03-04\ndraft: true\n---\n{bees}"),
    titled("D", "2011-03-04", "Bees, chapel, slippers."),
  ])
}

test "a word-for-word copy isn't a retelling, and its passage stays lit over another post's" {
  frame = screen(with_many_tellings(), down)
  check_shows(frame, [
    "2013-03-04  B",
    "1 passage, 33 words  ",
    "Retell it (2)",
    "2015-03-04  A",
    "undated  C",
  ])
  expect text_in(frame, styles.other_reuse) == again.trim_suffix(".")
}

test "a retelling is followed back through copies too, and an unpublished post isn't the earliest" {
  (posts, keys) = (with_many_tellings(), "{down}\r\r")
  check_shows(screen(posts, keys), [
    "Earliest telling: 2013-03-04  B",
    "Tellings (4)",
    "2013-03-04  B",
    "14 key words",
    "2015-03-04  A",
    "13 key words",
    "undated  C",
    "13 key words",
    "draft  Draft",
  ])
  expect not screen(posts, keys).text().lower_ascii().contains("first appearance")
  expect text_in(screen(posts, keys), styles.key_word) == bees_words.replace("died", "grandad died")
  expect text_in(screen(posts, "{keys}{down}"), styles.key_word) == bees_words
  check_shows(screen(posts, "{keys}{down}o"), ["Relatives of 2015-03-04  A"])
}

test "the opened post may be the earliest telling" {
  check_shows(screen(blog(bees, again), "\ro\r\r"), ["Earliest telling: 2015-03-04  A", "this one"])
}

test "the earliest telling is unknown if no dated post has the story" {
  posts = blog("", again, [post_on("undated", bees)])
  check_shows(screen(posts, "\r\r"), ["Earliest telling: unknown", "Tellings (2)"])
}

test "the list of posts says which retell an earlier one, and which were retold" {
  expect note_of(blog(bees, again), "Draft") == "retells 2015"
  expect note_of(blog(bees, again), "A") == "retold later"

  undated = blog("", again, [titled("C", "undated", bees)])
  expect ["Draft", "C", "A"].map(title => note_of(undated, title)) == ["retold", "retold", ""]
}

test "it goes by the oldest post that's retold, unless there's a passage" {
  expect note_of(with_two_stories(), "Draft") == "retells 2014"
  expect note_of(with_two_stories(), "A") == "repeats 2014"
  expect note_of(blog(again, again, [titled("B", "2013-03-04", bees)]), "Draft") == "repeats 2015"
}

test "a retelling's screens can be drawn at any size" {
  size = (each(0, 1, 9, 30, 300), each(0, 1, 7, 90))
  expect frame_after(blog(bees, again), each("", "\r", "\r\r"), size).rows == size.1
}
