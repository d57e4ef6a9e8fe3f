import /src/keyboard { down, escape, frame_after, published_posts, up, with_draft }
import /src/samples { post_on, story }

fn screen_after(keys: Str) -> Text { frame_after(Archive.new(published_posts()), keys).text() }

// Returns the titles on the screen, from top to bottom.
fn titles_after(keys: Str) -> List<Text> {
  titles = published_posts().map(post => post.title)
  screen_after(keys).words().map(word => copy word).filter(word => titles.has(word))
}

test "the newest post is first, and the selected one's distinctive words are shown" {
  expect titles_after("") == ["Snow", "Swarm", "Fog", "Jelly", "Chapel", "Beginnings"]
  expect screen_after("").contains("white, drifts  ") and screen_after("").contains("6 of 6 posts")
  expect screen_after("{down}{down}").contains("grey, mist  ")
}

test "a word filters the list, even one with the letters of shortcuts" {
  expect titles_after("/Quince take\r") == ["Jelly"] and titles_after("/quince\r") == ["Jelly"]
  expect screen_after("/wasp\r").contains("No post matches.")
}

test "the menus filter by tag and year, and open at the current choice" {
  expect titles_after("t{down}\r") == ["Swarm", "Chapel"]
  expect titles_after("y{down}{down}{down}\r") == ["Fog", "Jelly"]
  expect titles_after("y{down}{down}\ry{up}\r") == ["Snow"]
}

test "filters add up, and Esc cancels a dialog or clears them" {
  keys = "/grandmother\rt{down}\ry{down}\r"
  expect screen_after(keys).contains("word: grandmother · tag: bees · year: 2020")
  expect titles_after("{keys}/x{escape}") == ["Swarm"]
  expect titles_after("{keys}{escape}").size == 6
}

test "the list says which posts repeat an earlier one, and which were reused" {
  posts = Archive.new(
    published_posts()
      + [post_on("2022-01-01", ""), post_on("undated", story), post_on("draft", story)]
  )
  notes = List.filled_by(posts.documents.size, id => repetition_note(posts, id))
  expect notes
    == ["reused later", "repeats 2012", "", "", "repeats 2012", "", "", "shared", "repeats 2012"]
  expect screen_after("").contains("repeats 2012")
}

test "the last column is headed Repetition" {
  expect screen_after("").words().list().join(" ").contains("Date Title Tags Repetition │")
}

test "the draft isn't counted as a post" {
  expect frame_after(with_draft(""), escape).text().contains("6 of 6 posts + draft")
}
