// An opened post: its relatives, beside its text.
import extra/term_ui as ui
import /src/archive { Archive }
import /src/document { PostId }
import /src/relatives { Likeness, Relatives, Reuse }
import ./destination { Destination }
import ./reader { Highlight, Page }
import ./sections { Section }
import ./styles

pub type Opened { post: PostId, found: Frozen<Relatives>, selected: Size = 0 }

pub fn Opened.new(posts: Archive, post: PostId) -> Opened {
  Opened { post, found: Frozen.of(relatives.of(posts, post)) }
}

pub fn Opened.show(edit self, posts: Archive) -> Destination? {
  lists = [
    Section { title: "Reuse passages", count: @found.reusing.size },
    Section { title: "Retell it", count: @found.retelling.size },
    Section { title: "Only share uncommon words", count: @found.alike.size },
  ]

  sections.handle_keys(lists, edit @selected)
  ui.label(" Relatives of {posts.post(@post).caption()}", style: styles.heading)
  ui.row(height: :fill, () => {
    // A row that counts both passages and retellings needs more room.
    has_long_rows = @found.reusing.any(reuse => not reuse.retellings.is_empty())
    width: ui.Length = :percent(if has_long_rows { 55 } else { 45 })
    ui.column(width: width, () => sections.show(lists, @selected, 2, position => {
      relative = @found.get(position) else panic("the sections count the relatives")
      ui.label(posts.post(relative.post()).caption())
      ui.label("  {summary(posts, relative)}", style: styles.muted)
    }))

    ui.panel(
      posts.post(@post).name,
      width: :fill,
      padding: (1, 0),
      () => reader.show("{@selected}", [@page(posts)]),
    )
  })

  relative = try @found.get(@selected)
  if ui.is_pressed(:enter, help: "side by side") { :comparison(@post, relative) } else { none }
}

fn summary(posts: Archive, relative: relatives.Relative) -> Text {
  retellings = relative.retellings().size.with_noun("retelling", "retellings")
  match relative {
    :reusing(reuse) => {
      reused = "{reuse.passages.size.with_noun("passage", "passages")}, {reuse.word_count()} words"
      if reuse.retellings.is_empty() { reused } else { "{reused}, {retellings}" }
    }
    :retelling(retold) => "{retellings}, {retold.key_word_count()} key words"
    :alike(likeness) => posts.vocabulary.spell_all(likeness.words)
  }
}

// Marks all of the post's reuse, and picks out what it shares with the selected relative.
fn Opened.page(self, posts: Archive) -> Page {
  text = posts.documents[@post]
  selected = @found.get(@selected)
  picked: List<Highlight> = match selected {
    some(:reusing(reuse)) =>
      reuse.passages.map(passage => Highlight { run: passage.left, style: styles.reuse })
    some(:alike(likeness)) =>
      text.uses_of(likeness.words).map(run => Highlight { run, style: styles.uncommon_word })
    some(:retelling(_)) | none => []
  }

  reused = Set.of(@found.reusing.flat_map(reuse => reuse.passages.map(passage => passage.left)))
  others = reused.map(run => Highlight { run, style: styles.other_reuse })
  retold = selected.map(
    relative => relative.retellings().flat_map(chain => reader.key_words_at(chain.left))
  ) else []
  Page.whole(text, (picked.first() else retold.first())?.run, retold + others + picked)
}
