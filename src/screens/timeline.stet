// One passage: each post that has it, from its first appearance on.
import extra/term_ui as ui
import /src/archive { Archive }
import /src/history { Appearance, History }
import ./destination { Destination }
import ./reader { Highlight, Page }
import ./sections { Section }
import ./styles

pub type Timeline { source: Appearance, found: History, selected: Size = 0 }

pub fn Timeline.new(posts: Archive, source: Appearance) -> Timeline {
  Timeline { source, found: history.of(posts, source) }
}

fn Timeline.is_part(self, position: Size) -> Bool { position >= @found.whole.size }

fn Timeline.appearance(self, position: Size) -> Appearance {
  if @is_part(position) {
    @found.parts[position - @found.whole.size]
  } else {
    @found.whole[position]
  }
}

pub fn Timeline.show(edit self, posts: Archive) -> Destination? {
  ui.column(padding: (1, 0), () => {
    ui.label("“{posts.documents[@source.post].quote(@source.run)}”")
    first =
      @found.first.map(id => posts.post(id).caption()) else "unknown, since no dated post has it"
    ui.label("First appearance: {first}", style: styles.heading)
    if @found.older_part() is some(part) {
      ui.label("Part of it is older: {posts.post(part.post).caption()}")
    }
  })

  lists = [
    Section { title: "The whole passage", count: @found.whole.size },
    Section { title: "Only part of it", count: @found.parts.size },
  ]

  sections.handle_keys(lists, edit @selected)
  ui.row(height: :fill, () => {
    ui.column(width: :percent(45), () => sections.show(lists, @selected, 2, position => {
      ui.label(posts.post(@appearance(position).post).caption())
      ui.label("  {@summary(position)}", style: styles.muted)
    }))

    @show_context(posts)
  })

  current = @appearance(@selected)
  if @is_part(@selected) and ui.is_pressed(:enter, help: "follow this part") {
    return :timeline(current)
  }

  if ui.is_pressed(:char('o'), help: "open") { :post(current.post) } else { none }
}

fn Timeline.summary(self, position: Size) -> Text {
  Appearance { post, run } = @appearance(position)
  if @is_part(position) { return "{run.size()} of its {@source.run.size()} words" }
  if @found.first == some(post) { "first appearance" } else { "all {run.size()} words" }
}

fn Timeline.show_context(self, posts: Archive) {
  Appearance { post, run } = @appearance(@selected)
  page = Page.whole(posts.documents[post], run, [Highlight { run, style: styles.reuse }])
  ui.panel(posts.post(post).name, width: :fill, padding: (1, 0), () => reader.show("{@selected}", [
    page,
  ]))
}
