import /src/keyboard {
  down, escape, frame_after, page_down, page_up, published_posts, text_in, up, with_draft,
}
import /src/samples { story }

const draft = "Sloe, medlar, quince!\nAs you know, {story}."

test "a draft opens at once, with those that reuse it above those that share words" {
  screen = frame_after(with_draft(draft), "").text()
  expected = [
    "Relatives of draft  Again",
    "Reuse passages (3)",
    "2014-05-04  Chapel",
    "1 passage, 9 words",
    "Swarm",
    "Beginnings",
    "Only share uncommon words (1)",
    "Jelly",
    "sloe, medlar, quince",
  ]
  places = expected.filter_map(part => screen.find_bytes(part))
  expect places.size == expected.size and places.is_sorted()
  expect not screen.contains("Fog")
}

test "the text highlights what the selected relative shares" {
  posts = with_draft(draft)
  expect text_in(frame_after(posts, ""), styles.reuse) == story

  shorter = frame_after(posts, "{down}{down}")
  expect text_in(shorter, styles.reuse) == story.trim_suffix(" chapel")
  expect text_in(shorter, styles.other_reuse) == "chapel"

  alike = frame_after(posts, each("\t", down.repeat(9)))
  expect text_in(alike, styles.uncommon_word) == "Sloe medlar quince"
  expect text_in(alike, styles.reuse).is_empty()
}

test "Enter opens a listed post, Esc goes back to the list as it was, and d opens the draft" {
  posts = with_draft(draft)
  listing = "{escape}/grandmother\r{down}"
  expect frame_after(posts, "{listing}\r").text().contains("Relatives of 2020-06-07  Swarm")
  expect frame_after(posts, "{listing}\r{escape}").runs() == frame_after(posts, listing).runs()
  expect frame_after(posts, "{listing}d").runs() == frame_after(posts, "").runs()
}

test "a post that shares only the sign-off has no relatives" {
  screen = frame_after(Archive.new(published_posts()), "\r{down}{up}\t").text()
  expect screen.contains("Reuse passages (0)") and screen.contains("Only share uncommon words (0)")
}

test "a long post opens at its passage, and the page keys reach both of its ends" {
  filler = "Filler.\n".repeat(30)
  posts = with_draft("Top.\n{filler}{story}\n{filler}Bottom.")
  expect text_in(frame_after(posts, ""), styles.reuse) == story
  expect frame_after(posts, page_up.repeat(9)).text().contains("Top.")
  expect frame_after(posts, page_down.repeat(9)).text().contains("Bottom.")
  expect text_in(frame_after(posts, "{page_down}{down}"), styles.reuse) == story
}

test "the selection stays in view on a short screen" {
  frame = frame_after(with_draft(draft), "{down}{down}", size: (80, 12))
  expect ui.highlighted_text(frame).contains("Beginnings")
}
