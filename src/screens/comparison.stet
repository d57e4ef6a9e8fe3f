// Two related posts: what they share, and the paragraphs that have it, side by side.
import extra/term_ui as ui
import /src/archive { Archive }
import /src/chains { Chain }
import /src/document { Document, PostId }
import /src/history { Appearance, Telling }
import /src/passages { Passage }
import /src/relatives { Relative }
import /src/words { Span, Word }
import ./destination { Destination }
import ./reader { Highlight, Page }
import ./sections { Section }
import ./styles

pub data Comparison { post: PostId, relative: Relative, selected: Size = 0 }

const max_listed = 5
const border_rows = 2

// One row of the list.
type Shared = passage(Passage) | retelling(Chain) | word(Word)

fn shared_with(relative: Relative) -> List<Shared> {
  if relative is :alike(likeness) { return likeness.words.map(word => Shared.word(word)) }
  relative.passages().map(passage => Shared.passage(passage))
    + relative.retellings().map(chain => Shared.retelling(chain))
}

fn list_title(relative: Relative) -> Text {
  match relative {
    :reusing(reuse) if reuse.retellings.is_empty() => "Shared passages"
    :reusing(_) => "Shared passages and retellings"
    :retelling(_) => "Retellings"
    :alike(_) => "Shared uncommon words"
  }
}

pub fn Comparison.show(edit self, posts: Archive) -> Destination? {
  (left, right) = (@post, @relative.post())
  rows = shared_with(@relative)
  list = Section { title: list_title(@relative), count: rows.size }
  size_width = if @relative.retellings().is_empty() {
    "999 words".size
  } else {
    "999 key words".size
  }

  sections.handle_keys([list], edit @selected)
  ui.column(height: :fixed(min(list.count, max_listed) + border_rows), () => {
    text = posts.documents[left]
    sections.show([list], @selected, 1, position => ui.label(match rows[position] {
      :passage(passage) => summary("{passage.left.size()} words", size_width, text, passage.left)
      :retelling(chain) =>
        summary("{chain.size()} key words", size_width, text, chains.stretch(chain.left))
      :word(word) => copy posts.vocabulary.spelling(word)
    }))
  })

  reused = @relative.passages()
  (in_left, in_right) = (reused.map(passage => passage.left), reused.map(passage => passage.right))
  pages = match rows[@selected] {
    :passage(passage) => [
      passage_page(posts.documents[left], in_left, passage.left),
      passage_page(posts.documents[right], in_right, passage.right),
    ]
    :retelling(chain) => [
      retelling_page(posts.documents[left], in_left, chain.left),
      retelling_page(posts.documents[right], in_right, chain.right),
    ]
    :word(word) => [word_page(posts.documents[left], word), word_page(posts.documents[right], word)]
  }

  ui.panel("Side by side: {@selected + 1} of {list.count}", height: :fill, padding: (1, 0), () => {
    ui.row(gap: reader.gutter, () => {
      for id in [left, right] {
        ui.label(posts.post(id).caption(), style: styles.heading, width: :fill)
      }
    })

    ui.separator()
    reader.show("{@selected}", pages)
  })

  if rows[@selected] is :passage(passage) and ui.is_pressed(:enter, help: "follow back") {
    return :passage(Appearance { post: left, run: passage.left })
  }

  if rows[@selected] is :retelling(chain) and ui.is_pressed(:enter, help: "follow back") {
    return :retelling(Telling { post: left, places: chain.left })
  }

  if ui.is_pressed(:char('o'), help: "open the other") { return :post(right) }
  none
}

fn summary(size: Str, size_width: Size, text: Document, run: Span) -> Text {
  "{size.pad_start(size_width)}  {text.quote(run)}"
}

fn other_reuse(reused: [Span]) -> List<Highlight> {
  reused.map(run => Highlight { run, style: styles.other_reuse })
}

fn passage_page(text: Document, reused: [Span], run: Span) -> Page {
  Page.around(text, run, other_reuse(reused) + [Highlight { run, style: styles.reuse }])
}

fn retelling_page(text: Document, reused: [Span], places: [Size]) -> Page {
  Page.around(text, chains.stretch(places), other_reuse(reused) + reader.key_words_at(places))
}

fn word_page(text: Document, word: Word) -> Page {
  runs = text.uses_of([word])
  first = runs.first() else panic("a shared word is in both posts")
  Page.around(text, first, runs.map(run => Highlight { run, style: styles.uncommon_word }))
}
