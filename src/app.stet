// Shows the current screen, and handles the keys that work on all of them.
import extra/term_ui as ui
import ./archive { Archive }
import ./screens/catalog { Catalog }
import ./screens/comparison { Comparison }
import ./screens/destination { Destination }
import ./screens/opened { Opened }
import ./screens/styles
import ./screens/timeline { Timeline }

type Screen = opened(Opened) | comparison(Comparison) | timeline(Timeline)

pub type App {
  catalog: Catalog,
  // The screens that have been opened over the catalog. The last one is showing.
  trail: List<Screen> = [],
  shows_warnings: Bool = false,
}

pub fn App.new(posts: Archive) -> App {
  var state = App { catalog: Catalog.new(posts) }
  if posts.draft() is some(id) { state.go_to(posts, :post(id)) }
  state
}

fn App.go_to(edit self, posts: Archive, next: Destination) {
  @trail.push(match next {
    :post(id) => :opened(Opened.new(posts, id))
    :comparison(post, relative) => :comparison(Comparison { post, relative })
    :passage(source) => :timeline(Timeline.of_passage(posts, source))
    :retelling(source) => :timeline(Timeline.of_retelling(posts, source))
  })
}

fn App.show_screen(edit self, posts: Archive) -> Destination? {
  edit screen = @trail.last() else return @catalog.show(posts)
  match edit screen {
    :opened(current) => current.show(posts)
    :comparison(current) => current.show(posts)
    :timeline(current) => current.show(posts)
  }
}

pub fn App.show(edit self, posts: Archive, warnings: [Text]) {
  ui.component("screen {@trail.size}", () => {
    if @show_screen(posts) is some(next) { @go_to(posts, next) }
  })

  if not @trail.is_empty() and ui.is_pressed(:escape, help: "back") { _ = @trail.pop() }
  if ui.is_pressed(:char('q'), help: "quit") { ui.quit() }
  ui.row(gap: 1, padding: (1, 0), () => {
    ui.column(width: :fill, ui.key_help)
    if not warnings.is_empty() { @show_warnings(warnings) }
  })
}

fn App.show_warnings(edit self, warnings: [Text]) {
  ui.label("! {warnings.size.with_noun("warning", "warnings")}", style: styles.warning)
  if ui.is_pressed(:char('!')) { @shows_warnings = true }
  if not @shows_warnings { return }
  ui.dialog("warnings", "Warnings", width: :percent(90), height: :percent(60), () => {
    ui.scroll_list("lines", warnings.size, at => ui.text(warnings[at]))
    if ui.is_pressed(:escape, help: "close") { @shows_warnings = false }
  })
}
