// The first screen, which lists the posts.
import cores
import extra/term_ui as ui
import /src/archive { Archive }
import /src/document { PostId }
import /src/filter { Choice, Filter }
import /src/words
import ./destination { Destination }
import ./styles

type Dialog = words(typed: Text) | menu(Menu)
type Menu { title: Text, choices: List<Choice>, selected: Size }

pub type Catalog {
  filter: Filter,
  listed: List<PostId>,
  selected: Size = 0,
  dialog: Dialog? = none,
  // The last column, for each batch of rows that's been shown.
  notes: Map<Size, List<Text>> = Map(),
}

pub fn Catalog.new(posts: Archive, filter: Filter = Filter {}) -> Catalog {
  Catalog { filter, listed: filter.apply(posts) }
}

pub fn Catalog.show(edit self, posts: Archive) -> Destination? {
  ui.row(gap: 3, padding: (1, 0), () => {
    ui.label("Have I Written This", style: styles.heading)
    ui.label(describe(@filter), width: :fill)
    ui.label(@count_label(posts))
  })

  ui.panel("Posts", height: :fill, padding: (1, 0), () => @show_table(posts))
  ui.panel("Its distinctive words", padding: (1, 0), () => {
    spelled = @listed.get(@selected).map(id => posts.vocabulary.spell_all(posts.uncommon_words[id]))
    ui.label(spelled else "", style: styles.uncommon_word)
  })

  var next: Destination? = none
  if @listed.get(@selected) is some(id) and ui.is_pressed(:enter, help: "open") { next = :post(id) }
  if posts.draft() is some(id) and ui.is_pressed(:char('d'), help: "draft") { next = :post(id) }
  @handle_filter_keys(posts)
  next
}

fn Catalog.handle_filter_keys(edit self, posts: Archive) {
  if ui.is_pressed(:char('/'), help: "word") { @dialog = :words(@filter.words.join(" ")) }
  if ui.is_pressed(:char('t'), help: "tag") { @open_menu("Tag", @filter.tag_choices(posts)) }
  if ui.is_pressed(:char('y'), help: "year") { @open_menu("Year", @filter.year_choices(posts)) }
  if @filter != Filter {} and ui.is_pressed(:escape, help: "clear") { self = Catalog.new(posts) }
  if @show_dialog() is some(chosen) { self = Catalog.new(posts, chosen) }
}

fn Catalog.count_label(self, posts: Archive) -> Text {
  count = @listed.count(id => not posts.post(id).is_draft)
  total = posts.documents.count(text => not text.post.is_draft)
  label = "{count} of {total.with_noun("post", "posts")}"
  if count < @listed.size { "{label} + draft" } else { label }
}

fn describe(filter: Filter) -> Text {
  var parts = List<Text>()
  if not filter.words.is_empty() { parts.push("word: {filter.words.join(" ")}") }
  if filter.tag is some(tag) { parts.push("tag: {tag}") }
  if filter.year is some(year) { parts.push("year: {year}") }
  parts.join(" · ")
}

const columns = [
  ui.TableColumn { title: "Date", width: :fixed(10) },
  ui.TableColumn { title: "Title", width: :weighted(2) },
  ui.TableColumn { title: "Tags" },
  ui.TableColumn { title: "Repetition", width: :fixed(12) },
]

fn Catalog.show_table(edit self, posts: Archive) {
  if @listed.is_empty() { return ui.label("No post matches.", style: styles.muted) }
  @selected = ui.table_list("posts", columns, @listed.size, @selected, (row, column) => {
    id = @listed[row]
    ui.label(match column {
      0 => posts.post(id).date_label()
      1 => posts.post(id).title
      2 => posts.post(id).tags.join(", ")
      else => @note_at(posts, row)
    })
  })
}

const batch_rows = 8

// A note can take a search of every post, so several are found at once, and they're kept.
fn Catalog.note_at(edit self, posts: Archive, row: Size) -> Text {
  offset = row % batch_rows
  batch = @listed[row - offset..].first_items(batch_rows)
  @notes.get_or_insert_by(
    row - offset,
    () => cores.map(batch, id => repetition_note(posts, id)),
  )[offset]
}

table Tie   | to_older: Str | to_newer: Str  | undated: Str {
  passage   | "repeats"     | "reused later" | "shared"
  retelling | "retells"     | "retold later" | "retold"
}

fn repetition_note(posts: Archive, id: PostId) -> Text {
  if posts.oldest_partner(id) is some(partner) { return note(:passage, posts, id, partner) }

  // This post shares no passage, so each of its chains is a retelling.
  if posts.oldest_chained(id) is some(partner) { note(:retelling, posts, id, partner) } else { "" }
}

fn note(tie: Tie, posts: Archive, id: PostId, partner: PostId) -> Text {
  (own, other) = (posts.post(id), posts.post(partner))
  if own.is_undated() or other.is_undated() { return tie.undated }
  if partner < id and other.year() is some(year) { "{tie.to_older} {year}" } else { tie.to_newer }
}

fn Catalog.open_menu(edit self, title: Str, take choices: List<Choice>) {
  selected = choices.find_where(choice => choice.filter == @filter) else 0
  @dialog = :menu(Menu { title, choices, selected })
}

// Returns the new filter once it's been chosen.
fn Catalog.show_dialog(edit self) -> Filter? {
  edit dialog = @dialog else return none
  title: Text = if dialog is :menu(menu) {
    menu.title
  } else {
    "Posts that have all of these words"
  }

  var chosen: Filter? = none, is_canceled = false
  ui.dialog("filter", title, () => {
    match edit dialog {
      :words(typed) => if ui.text_input("words", edit typed) {
        chosen = Filter { ..@filter, words: words.keys(typed) }
      }
      :menu(menu) => chosen = menu.show()
    }

    is_canceled = ui.is_pressed(:escape, help: "cancel")
  })

  if is_canceled { @dialog = none }
  chosen
}

const max_menu_rows = 14

fn Menu.show(edit self) -> Filter? {
  rows = min(@choices.size, max_menu_rows)
  @selected = ui.list("choices", @choices.size, @selected, height: :fixed(rows), at => {
    choice = @choices[at]
    ui.row(padding: (1, 0), () => {
      ui.label(choice.label, width: :fill)
      ui.label("{choice.post_count}")
    })
  })

  if ui.is_pressed(:enter, help: "choose") { @choices[@selected].filter } else { none }
}
