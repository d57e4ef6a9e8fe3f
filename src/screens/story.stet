// One retold story: each post that tells it, from the earliest on.
import extra/term_ui as ui
import /src/archive { Archive }
import /src/chains
import /src/history { Telling, Tellings }
import ./destination { Destination }
import ./reader { Page }
import ./sections { Section }
import ./styles

pub type Story { source: Telling, found: Tellings, selected: Size = 0 }

pub fn Story.new(posts: Archive, source: Telling) -> Story {
  Story { source, found: history.tellings_of(posts, source) }
}

pub fn Story.show(edit self, posts: Archive) -> Destination? {
  ui.column(padding: (1, 0), () => {
    ui.label("“{posts.documents[@source.post].quote(chains.stretch(@source.places))}”")
    earliest =
      @found.earliest.map(id => posts.post(id).caption()) else "unknown, since no dated post has it"
    ui.label("Earliest telling: {earliest}", style: styles.heading)
  })

  lists = [Section { title: "Tellings", count: @found.all.size }]
  sections.handle_keys(lists, edit @selected)
  Telling { post, places } = @found.all[@selected]
  ui.row(height: :fill, () => {
    ui.column(width: :percent(45), () => sections.show(lists, @selected, 2, position => {
      ui.label(posts.post(@found.all[position].post).caption())
      ui.label("  {@summary(@found.all[position])}", style: styles.muted)
    }))

    page = Page.whole(posts.documents[post], chains.stretch(places), reader.key_words_at(places))
    name = posts.post(post).name
    ui.panel(name, width: :fill, padding: (1, 0), () => reader.show("{@selected}", [page]))
  })

  if ui.is_pressed(:char('o'), help: "open") { :post(post) } else { none }
}

fn Story.summary(self, telling: Telling) -> Text {
  count = "{telling.places.size} key words"
  if telling.post == @source.post { "this one, {count}" } else { count }
}
