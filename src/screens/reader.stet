// Shows text from one post, or from several side by side.
import bytes
import extra/term_ui as ui
import extra/tui { Run, Style, StyledRange }
import /src/document { Document }
import /src/words { Span }
import ./styles

// `anchor` is the byte that has to be in view at first.
pub type Page { runs: List<Run>, anchor: Size }

// A style for a run of words. Later ones win.
pub data Highlight { run: Span, style: Style }

pub fn key_words_at(places: [Size]) -> List<Highlight> {
  places.map(at => Highlight { run: Span { start: at, end: at + 1 }, style: styles.key_word })
}

fn Page.of(text: Document, shown: Span, anchor: Size, highlights: [Highlight]) -> Page {
  dimmed = text.discounted_runs().map(run => Highlight { run, style: styles.muted })
  ranges = (dimmed + highlights).map(highlight => {
    Span { start, end } = text.bytes_of(highlight.run)
    StyledRange { start, end, style: highlight.style }
  })

  runs = tui.styled_runs(text.shown(shown), ranges, shown.start)
  Page { runs, anchor: anchor - shown.start }
}

// All of a post, opened at a run of its words or else at the top.
pub fn Page.whole(text: Document, focus: Span?, highlights: [Highlight]) -> Page {
  anchor = focus.map(run => text.bytes_of(run).start) else 0
  Page.of(text, Span { start: 0, end: text.post.text.size }, anchor, highlights)
}

// Just the paragraphs that a run of words is in.
pub fn Page.around(text: Document, focus: Span, highlights: [Highlight]) -> Page {
  Page.of(text, text.paragraphs_around(focus), text.bytes_of(focus).start, highlights)
}

type Layout { rows: List<List<Run>> = [], anchor_row: Size = 0 }

fn Page.lay_out(self, columns: Size) -> Layout {
  var layout = Layout {}, offset = 0
  for row in tui.wrap(@runs, columns) {
    if offset <= @anchor { layout.anchor_row = layout.rows.size }
    offset += row.sum(run => run.text.size)
    layout.rows.push(row)
    if row.last() is some(run) and run.text.ends_with("\n") { layout.rows.push([]) }
  }

  layout
}

pub const gutter = 3
const rows_of_context = 4

// Lines the pages up so that their anchors are on one row. A new `name` scrolls back to them.
pub fn show(name: Str, pages: [Page]) {
  require pages.size > 0

  ui.with_size((columns, rows) => {
    width = max((columns + gutter) / pages.size - gutter, 1)
    layouts = pages.map(page => page.lay_out(width))
    initial = -min(rows_of_context, rows / 3)
    id = "{name} {columns}x{rows}"
    ui.with_state(
      "reader",
      id,
      initial,
      bytes.try_decode<Int>,
      bytes.encode_to<Int>,
      (edit top) => {
        scroll(edit top, layouts, rows)
        ui.canvas((edit frame) => draw(edit frame, layouts, width, top))
      },
    )
  })
}

// `top` is the row at the top of the view, counted from the anchors' row.
fn scroll(edit top: Int, layouts: [Layout], rows: Size) {
  var first = 0, end = 0
  for layout in layouts {
    first = min(first, -layout.anchor_row)
    end = max(end, layout.rows.size - layout.anchor_row)
  }

  last = max(first, end - rows)
  step = max(rows - 1, 1)
  if first < last and ui.is_pressed(:page_up) { top -= step }
  if first < last and ui.is_pressed(:page_down, help: "scroll") { top += step }
  top = top.clamp(first, last)
}

fn draw(edit frame: tui.Frame, layouts: [Layout], width: Size, top: Int) {
  for at, layout in layouts {
    left = at * (width + gutter)
    for row in 0..frame.rows {
      if at > 0 { frame.put(left - gutter, row, " │ ", styles.muted) }
      if layout.rows.get(layout.anchor_row + top + row) is some(runs) {
        frame.put_row(left, row, runs)
      }
    }
  }
}
