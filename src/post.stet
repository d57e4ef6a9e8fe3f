// One post, or the draft, as it's read from its file.
import unicode
import ./dates { Published }
import ./front_matter { FrontMatter }
import ./markdown
import ./plain_text
import ./prose { Prose }
import ./web_page
import ./words

pub data Post {
  // The file's path within the folder.
  name: Text,
  title: Text,
  published: Published? = none,
  tags: List<Text> = [],
  // Each paragraph is one line, which may have a `words.sentence_break` in place of a space.
  text: Text,
  is_draft: Bool = false,
  // Its fields say that readers never saw it.
  is_unpublished: Bool = false,
} where not is_unpublished or published is none

pub type Format = markdown | html | plain

pub fn format_of(name: Str) -> Format? {
  (_, extension) = name.cut_last('.')
  match (try extension).lower_ascii() {
    "md" | "markdown" | "mdx" => :markdown
    "html" | "htm" => :html
    "txt" => :plain
    else => none
  }
}

fn date_of(name: Str, matter: FrontMatter, content: Prose) -> Published? {
  date_in(matter.get(:date))
    else dates.from_path(name)
    else date_in(matter.get(:pubdate))
    else date_in(matter.get(:publishdate))
    else date_in(content.published_time)
    else date_in(content.first_datetime)
}

fn date_in(field: Text?) -> Published? { dates.from_field(try field) }

pub fn Post.parse(name: Str, format: Format, source: Str) -> Post {
  lines = source.replace("\r\n", "\n").replace("\r", "\n")
  matter = front_matter.read(lines)
  var content = match format {
    :markdown => markdown.read(matter.body)
    :html => web_page.read(matter.body)
    :plain => plain_text.read(matter.body)
  }

  // If the fields give another title, the opening heading is part of the text.
  title: Text = matter.get(:title) else content.title else name
  if content.title is some(heading) and words.keys(heading) != words.keys(title) {
    content.paragraphs.insert(0, heading)
  }

  is_unpublished = matter.is_unpublished()
  tags = matter.tags().map(tag => unicode.lower(tag))
  Post {
    name,
    title,
    published: if is_unpublished { none } else { date_of(name, matter, content) },
    tags: Set.of(tags).keys(),
    text: content.paragraphs.join("\n"),
    is_unpublished,
  }
}

// A draft hasn't appeared yet, whatever date its file has.
pub fn Post.into_draft(take self) -> Post { Post { ..self, published: none, is_draft: true } }

// Unlike the draft, which is newer than all of them, such a post has no place among the others.
pub fn Post.is_undated(self) -> Bool { @published is none and not @is_draft }

pub fn Post.year(self) -> Int? { (try @published).date.year }

pub fn Post.date_label(self) -> Text {
  if @published is some(published) {
    "{published.date}"
  } else if @is_draft {
    "draft"
  } else {
    "undated"
  }
}

pub fn Post.caption(self) -> Text { "{@date_label()}  {@title}" }
