import random
import ./generated { archive_of, retold_blog, small_blog }
import ./keyboard { down, escape, frame_after, lit_panes, unspaced, with_draft }
import ./model { Model }
import ./relatives
import ./samples { blog, overlapping_texts, story }
import ./words { Span }

fn warned_screen(keys: Str) -> Text {
  frame_after(with_draft(""), keys, warnings: ["a.md has no date"]).text()
}

test "warnings are counted, and ! shows them" {
  expect warned_screen("").contains("! 1 warning")
  expect warned_screen("!").contains("a.md has no date")
  expect warned_screen("!{escape}") == warned_screen("")
}

fn explore(posts: Archive, size: (Int, Int), choices: [u8]) {
  var state = App.new(posts), session = ui.Session.new(size)
  for choice in choices + [0] {
    _ = session.render((edit provider) => with ui.View = edit provider {
      state.show(posts, ["Oh"])
    })

    events = session.active_events().filter(event => event is not :key(:char('q'), _))
    session.send_event(events[choice % events.size])
  }
}

test "any keys can be pressed on any blog" (seed: u64, choices: [u8; 16]) {
  explore(blog(overlapping_texts(seed)), (60, 14), choices)
}

test "each screen can be drawn at any size, and a post can't send the terminal commands" {
  size = (each(0, 1, 5, 9, 30, 300), each(0, 1, 4, 7, 90))
  frame =
    frame_after(with_draft("蜂 {story} \x1b[2J"), each(escape, "{escape}t", "", "\r", "\r\r"), size)
  expect not frame.text().has('\x1b')
}

// None of a generated post is scrolled out of a screen of this size.
const roomy = (100, 80)

fn lit_after(posts: Archive, keys: Str) -> List<Text> {
  lit_panes(frame_after(posts, keys, roomy), style => style == styles.reuse)
}

// Returns the text of these runs, with any that overlap joined into one.
fn quote_all(post: generated.Known, runs: [Span]) -> Text {
  var joined = List<Span>()
  for run in runs.sorted_by(run => run.start) {
    if edit joined.last() is some(last) and run.start < last.end {
      last.end = max(last.end, run.end)
    } else {
      joined.push(run)
    }
  }

  joined.map(run => unspaced(post.quote(run))).join("")
}

test "each screen lights the same words in both posts, back to the first appearance" (seed: u64) {
  written = small_blog(seed)
  (posts, slow) = (archive_of(written), Model.new(written))
  var rng = random.new(seed)
  id = rng.choice(slow.ids_where(id => posts.oldest_partner(id) is not none)) else return
  reusing = relatives.of(posts, id).reusing
  row = rng.below(reusing.size)
  relatives.Reuse { post: other, passages, retellings: _ } = reusing[row]
  (left, right) = (slow.posts[id], slow.posts[other])

  opened = "{escape}{down.repeat(written.size - 1 - id)}\r{down.repeat(row)}"
  all_reuse = reusing.flat_map(reuse => reuse.passages.map(each => each.left))
  expect lit_after(posts, opened) == [quote_all(left, passages.map(each => each.left))]
  expect lit_panes(frame_after(posts, opened, roomy), style => style.underline)
    == [quote_all(left, all_reuse)]

  position = rng.below(passages.size)
  passage = passages[position]
  shared = slow.words[id][passage.left.start..passage.left.end]
  compared = "{opened}\r{down.repeat(position)}"
  expect shared == slow.words[other][passage.right.start..passage.right.end]
  expect lit_after(posts, compared)
    == [unspaced(left.quote(passage.left)), unspaced(right.quote(passage.right))]

  holders = slow.ids_where(post => model.has_run(slow.words[post], shared))
  holder = rng.below(holders.size)
  start = slow.start_of(shared, holders[holder])
  traced = "{compared}\r{down.repeat(holder)}"
  expect lit_after(posts, traced)
    == [unspaced(slow.posts[holders[holder]].quote(Span { start, end: start + shared.size }))]

  oldest = slow.posts[holders[0]].post
  first = oldest.published.map(when => "{when.date}  {oldest.title}") else "unknown"
  screen = frame_after(posts, traced, roomy).text()
  expect screen.contains("First appearance: {first}")
  expect screen.contains("The whole passage ({holders.size})")
}

fn key_words_after(posts: Archive, keys: Str) -> Text {
  lit_panes(frame_after(posts, keys, (100, 160)), style => style == styles.key_word).join("|")
}

fn quote_each(post: generated.Known, places: [Size]) -> Text {
  quote_all(post, places.map(at => Span { start: at, end: at + 1 }))
}

test "each screen picks out a retelling's key words, back to the earliest telling" (seed: u64) {
  written = retold_blog(seed)
  (posts, slow) = (archive_of(written), Model.new(written))
  var rng = random.new(seed), retold = List<(Size, Size, relatives.Relative)>()
  for id in 0..written.size {
    found = relatives.of(posts, id)
    for row in 0..written.size {
      if found.get(row) is some(each) and each.retellings().size > 0 {
        retold.push((id, row, each))
      }
    }
  }

  (id, row, relative) = rng.choice(retold) else return
  left = slow.posts[id]
  opened = "{escape}{down.repeat(written.size - 1 - id)}\r{down.repeat(row)}"
  reused = relatives.of(posts, id).reusing.flat_map(reuse => reuse.passages.map(each => each.left))
  unlit = relative.retellings()
    .flat_map(chain => chain.left)
    .filter(at => not reused.any(run => run.start <= at < run.end))
  expect key_words_after(posts, opened) == quote_each(left, unlit)

  position = rng.below(relative.retellings().size)
  chain = relative.retellings()[position]
  compared = "{opened}\r{down.repeat(relative.passages().size + position)}"
  expect key_words_after(posts, compared)
    == "{quote_each(left, chain.left)}|{quote_each(slow.posts[relative.post()], chain.right)}"

  (start, end) = (chain.left[0], chain.left[chain.left.size - 1] + 1)
  places = List.filled_by(written.size, post => if post == id {
    chain.left
  } else {
    model.best_chain(slow.key_words(id), start, end, slow.key_words(post))?.1 else []
  })

  tellers = slow.ids_where(post => not places[post].is_empty())
  teller = rng.below(tellers.size)
  traced = "{compared}\r{down.repeat(teller)}"
  expect key_words_after(posts, traced)
    == quote_each(slow.posts[tellers[teller]], places[tellers[teller]])

  oldest = slow.posts[tellers[0]].post
  earliest = oldest.published.map(when => "{when.date}  {oldest.title}") else "unknown"
  screen = frame_after(posts, traced, roomy).text()
  expect screen.contains("Earliest telling: {earliest}")
  expect screen.contains("Tellings ({tellers.size})")
}
