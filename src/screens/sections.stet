// Lists in panels, one above another, with a single selection that moves through all of them. These
// aren't `ui.list`s, which would each have a selection, and would take the reader's page keys.
import extra/term_ui as ui
import extra/tui { Style }
import ./styles

pub data Section { title: Text, count: Size }

// Positions run on from one section to the next. `item` draws the one at a position, in
// `item_rows`.
pub fn show(sections: [Section], selected: Size, item_rows: Size, item: fn(Size)) {
  require item_rows > 0

  var start: Size = 0
  for section in sections {
    // A longer list gets more of the room, but never crowds the others out.
    height: ui.Length = if section.count == 0 {
      :fixed(3)
    } else {
      :weighted(u16(3 + min(section.count, 5)))
    }

    ui.component(
      section.title,
      () => ui.panel("{section.title} ({section.count})", height: height, () => {
        if section.count == 0 { return ui.label(" None", style: styles.muted) }
        ui.with_size(
          (_, rows) => show_page(
            start,
            start + section.count,
            selected,
            max(rows / item_rows, 1),
            item,
          )
        )
      }),
    )
    start += section.count
  }
}

// Shows the page of a section that has the selection, or else its first page.
fn show_page(start: Size, end: Size, selected: Size, page_size: Size, item: fn(Size)) {
  first = if start <= selected < end { selected - (selected - start) % page_size } else { start }
  for position in first..min(first + page_size, end) {
    style = if position == selected { ui.theme().selection } else { Style {} }
    ui.column(padding: (1, 0), style: style, () => item(position))
  }
}

pub fn handle_keys(sections: [Section], edit selected: Size) {
  var starts = List<Size>(), total: Size = 0
  for section in sections {
    if section.count > 0 { starts.push(total) }
    total += section.count
  }

  if total == 0 { return }
  if ui.is_pressed(:up) { selected = max(selected - 1, 0) }
  if ui.is_pressed(:down) { selected = min(selected + 1, total - 1) }
  if ui.is_pressed(:home) { selected = 0 }
  if ui.is_pressed(:end) { selected = total - 1 }
  if starts.size > 1 and ui.is_pressed(:tab, help: "other list") {
    selected = starts.first_where(start => start > selected) else 0
  }
}
