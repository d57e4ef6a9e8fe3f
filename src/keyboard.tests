// Types into the whole interface, with no terminal, for the tests of its screens.
import extra/term_ui as ui
import extra/tui { Frame, Style }
import ./app { App }
import ./archive { Archive }
import ./post { Post }
import ./samples { post_on, story }

pub const up = "\x1b[A"
pub const down = "\x1b[B"
pub const home_key = "\x1b[H"
pub const end_key = "\x1b[F"
pub const page_up = "\x1b[5~"
pub const page_down = "\x1b[6~"
pub const escape = "\x1b"

fn signed(date: Str, title: Str, tag: Str, text: Str) -> Post {
  Post { ..post_on(date, "{text}\nThanks as ever for reading."), title, tags: [tag] }
}

pub fn published_posts() -> List<Post> {
  [
    signed(
      "2012-03-01",
      "Beginnings",
      "family",
      "Once my grandmother kept her bees behind the old mill.",
    ),
    signed("2014-05-04", "Chapel", "bees", "It rained.\nIt poured.\nWell, {story}, in Wales."),
    signed("2016-09-09", "Jelly", "food", "Take a quince.\nAdd one medlar and one sloe."),
    signed("2016-11-20", "Fog", "weather", "Nothing but grey mist."),
    signed("2020-06-07", "Swarm", "bees", "MY GRANDMOTHER kept her bees (behind the old chapel)."),
    signed("2021-01-01", "Snow", "weather", "White drifts all over."),
  ]
}

pub fn with_draft(text: Str) -> Archive {
  Archive.new(published_posts() + [signed("draft", "Again", "new", text)])
}

pub fn frame_after(
  posts: Archive,
  keys: Str,
  size: (Int, Int) = (120, 24),
  warnings: [Text] = [],
) -> Frame {
  var state = App.new(posts), session = ui.Session.new(size)
  session.send_keys(keys, uses_alt: false)
  session.render((edit provider) => with ui.View = edit provider { state.show(posts, warnings) })
}

// Returns all that's on the screen in this style, row by row.
pub fn text_in(frame: Frame, style: Style) -> Text {
  runs = frame.runs().flat_map(row => row.filter(run => run.style == style))
  runs.map(run => copy run.text.trim()).join(" ")
}

// Wrapping changes only the spaces.
pub fn unspaced(text: Str) -> Text { text.words().list().join("") }

// Returns what's lit in each pane that has any, from left to right.
pub fn lit_panes(frame: Frame, is_lit: fn(Style) -> Bool) -> List<Text> {
  var panes = Map<Int, Text>()
  for row in frame.runs() {
    // They're numbered from the right, since a list on the left has no "│" at its top or bottom.
    var pane = -row.sum(run => run.text.count("│"))
    for run in row {
      pane += run.text.count("│")
      if is_lit(run.style) { panes.get_or_insert(pane, "").add(unspaced(run.text)) }
    }
  }

  panes.entry_list().sorted_by(entry => entry.key).map(entry => entry.value)
}

pub fn screen(posts: Archive, keys: Str = "") -> Frame { frame_after(posts, keys, (80, 24)) }

pub fn check_shows(frame: Frame, parts: [Text]) { check_in_order(frame.text(), parts) }

// Checks that the text has each of these, in this order.
pub fn check_in_order(text: Str, parts: [Text]) {
  var rest: Text = text
  for part in parts {
    expect rest.contains(part)
    rest = copy (rest.cut_text(part).1 else panic("it's there"))
  }
}

pub fn check_counts(frame: Frame, reusing: Int, retelling: Int, alike: Int) {
  check_shows(frame, [
    "Reuse passages ({reusing})",
    "Retell it ({retelling})",
    "Only share uncommon words ({alike})",
  ])
}

// Returns the last column of a post's row in the list of posts.
pub fn note_of(posts: Archive, title: Str) -> Text {
  (_, rest) = screen(posts, escape).text().cut_text(" {title}  ")
  (rest else panic("it's listed")).cut_text("│").0.trim()
}
