// Shows the current screen, and handles the keys that work on all of them.
import extra/term_ui as ui
import ./archive { Archive }
import ./screens/catalog { Catalog }
import ./screens/styles

pub type App { catalog: Catalog, shows_warnings: Bool = false }

pub fn App.new(posts: Archive) -> App { App { catalog: Catalog.new(posts) } }

pub fn App.show(edit self, posts: Archive, warnings: [Text]) {
  @catalog.show(posts)

  if ui.is_pressed(:char('q'), help: "quit") { ui.quit() }
  ui.row(gap: 1, padding: (1, 0), () => {
    ui.column(width: :fill, ui.key_help)
    if not warnings.is_empty() { @show_warnings(warnings) }
  })
}

fn App.show_warnings(edit self, warnings: [Text]) {
  ui.label("! {warnings.size.with_noun("warning", "warnings")}", style: styles.warning)
  if ui.is_pressed(:char('!')) { @shows_warnings = true }
  if not @shows_warnings { return }
  ui.dialog("warnings", "Warnings", width: :percent(90), height: :percent(60), () => {
    ui.scroll_list("lines", warnings.size, at => ui.text(warnings[at]))
    if ui.is_pressed(:escape, help: "close") { @shows_warnings = false }
  })
}
