// Two related posts: what they share, and the paragraphs that have it, side by side.
import extra/term_ui as ui
import /src/archive { Archive }
import /src/document { Document, PostId }
import /src/history { Appearance }
import /src/relatives { Relative }
import /src/words { Span, Word }
import ./destination { Destination }
import ./reader { Highlight, Page }
import ./sections { Section }
import ./styles

pub data Comparison { post: PostId, relative: Relative, selected: Size = 0 }

const max_listed = 5
const border_rows = 2

pub fn Comparison.show(edit self, posts: Archive) -> Destination? {
  (left, right) = (@post, @relative.post())
  list = match @relative {
    :reusing(reuse) => Section { title: "Shared passages", count: reuse.passages.size }
    :alike(likeness) => Section { title: "Shared uncommon words", count: likeness.words.size }
  }

  sections.handle_keys([list], edit @selected)
  ui.column(height: :fixed(min(list.count, max_listed) + border_rows), () => {
    sections.show([list], @selected, 1, position => ui.label(match @relative {
      :reusing(reuse) => summary(posts.documents[left], reuse.passages[position].left)
      :alike(likeness) => copy posts.vocabulary.spelling(likeness.words[position])
    }))
  })

  pages = match @relative {
    :reusing(reuse) => [
      passage_page(posts.documents[left], reuse.passages.map(passage => passage.left), @selected),
      passage_page(posts.documents[right], reuse.passages.map(passage => passage.right), @selected),
    ]
    :alike(likeness) => [
      word_page(posts.documents[left], likeness.words[@selected]),
      word_page(posts.documents[right], likeness.words[@selected]),
    ]
  }

  ui.panel("Side by side: {@selected + 1} of {list.count}", height: :fill, padding: (1, 0), () => {
    ui.row(gap: reader.gutter, () => {
      for id in [left, right] {
        ui.label(posts.post(id).caption(), style: styles.heading, width: :fill)
      }
    })

    ui.separator()
    reader.show("{@selected}", pages)
  })

  if @relative is :reusing(reuse) and ui.is_pressed(:enter, help: "follow back") {
    return :timeline(Appearance { post: left, run: reuse.passages[@selected].left })
  }

  if ui.is_pressed(:char('o'), help: "open the other") { return :post(right) }
  none
}

fn summary(text: Document, run: Span) -> Text {
  size = "{run.size()} words"
  "{size.pad_start(9)}  {text.quote(run)}"
}

fn passage_page(text: Document, runs: [Span], selected: Size) -> Page {
  others = runs.map(run => Highlight { run, style: styles.other_reuse })
  Page.around(
    text,
    runs[selected],
    others + [Highlight { run: runs[selected], style: styles.reuse }],
  )
}

fn word_page(text: Document, word: Word) -> Page {
  runs = text.uses_of([word])
  first = runs.first() else panic("a shared word is in both posts")
  Page.around(text, first, runs.map(run => Highlight { run, style: styles.uncommon_word }))
}
