// Follows a passage or a retelling back: each post that has it, from the earliest on.
import extra/term_ui as ui
import /src/archive { Archive }
import /src/chains
import /src/document { PostId }
import /src/history { Appearance, Telling }
import /src/words { Span }
import ./destination { Destination }
import ./reader { Highlight, Page }
import ./sections { Section }
import ./styles

pub type Timeline {
  quotation: Text,
  // Names the earliest post.
  heading: Text,
  note: Text? = none,
  lists: List<Section>,
  // Those of all the lists, one after another.
  entries: List<Entry>,
  selected: Size = 0,
}

// A post in one of the lists. `run` is where it has what's being followed.
type Entry {
  post: PostId,
  run: Span,
  summary: Text,
  highlights: List<Highlight>,
  // It has only part of a passage, which can be followed in its turn.
  is_part: Bool = false,
}

fn caption_of(posts: Archive, earliest: PostId?) -> Text {
  earliest.map(id => posts.post(id).caption()) else "unknown, since no dated post has it"
}

fn passage_entry(at: Appearance, take summary: Text, is_part: Bool = false) -> Entry {
  highlights = [Highlight { run: at.run, style: styles.reuse }]
  Entry { post: at.post, run: at.run, summary, highlights, is_part }
}

pub fn Timeline.of_passage(posts: Archive, source: Appearance) -> Timeline {
  found = history.of(posts, source)
  whole = found.whole.map(each => {
    is_first = found.first == some(each.post)
    passage_entry(each, if is_first { "first appearance" } else { "all {each.run.size()} words" })
  })

  parts = found.parts.map(
    part => passage_entry(part, "{part.run.size()} of its {source.run.size()} words", is_part: true)
  )

  Timeline {
    quotation: posts.documents[source.post].quote(source.run),
    heading: "First appearance: {caption_of(posts, found.first)}",
    note: found.older_part().map(part => "Part of it is older: {posts.post(part.post).caption()}"),
    lists: [
      Section { title: "The whole passage", count: whole.size },
      Section { title: "Only part of it", count: parts.size },
    ],
    entries: whole + parts,
  }
}

fn telling_entry(telling: Telling, is_source: Bool) -> Entry {
  count = "{telling.places.size} key words"
  Entry {
    post: telling.post,
    run: chains.stretch(telling.places),
    summary: if is_source { "this one, {count}" } else { count },
    highlights: reader.key_words_at(telling.places),
  }
}

pub fn Timeline.of_retelling(posts: Archive, source: Telling) -> Timeline {
  found = history.tellings_of(posts, source)
  Timeline {
    quotation: posts.documents[source.post].quote(chains.stretch(source.places)),
    heading: "Earliest telling: {caption_of(posts, found.earliest)}",
    lists: [Section { title: "Tellings", count: found.all.size }],
    entries: found.all.map(each => telling_entry(each, is_source: each.post == source.post)),
  }
}

pub fn Timeline.show(edit self, posts: Archive) -> Destination? {
  ui.column(padding: (1, 0), () => {
    ui.label("“{@quotation}”")
    ui.label(@heading, style: styles.heading)
    if @note is some(note) { ui.label(note) }
  })

  sections.handle_keys(@lists, edit @selected)
  entry = @entries[@selected]
  ui.row(height: :fill, () => {
    ui.column(width: :percent(45), () => sections.show(@lists, @selected, 2, position => {
      ui.label(posts.post(@entries[position].post).caption())
      ui.label("  {@entries[position].summary}", style: styles.muted)
    }))

    page = Page.whole(posts.documents[entry.post], entry.run, entry.highlights)
    name = posts.post(entry.post).name
    ui.panel(name, width: :fill, padding: (1, 0), () => reader.show("{@selected}", [page]))
  })

  if entry.is_part and ui.is_pressed(:enter, help: "follow this part") {
    return :passage(Appearance { post: entry.post, run: entry.run })
  }

  if ui.is_pressed(:char('o'), help: "open") { :post(entry.post) } else { none }
}
