// Writes a blog to a test's fake disk, and reads it as the program does.
import system { FakeDisk }
import ./archive { Archive }
import ./folder
import ./history { Appearance }
import ./relatives
import ./samples { kept, unrelated_posts }

// This only names the kind of fake. A test that calls these provides its own.
with Fs, Disk, FileInfo, FileControl = FakeDisk.new()

pub fn write(path: Str, bytes: [u8]) { Fs.files[path] = copy bytes }

pub fn write_post(name: Str, bytes: [u8]) { write("blog/{name}", bytes) }

pub fn write_unrelated_posts(sign_off: Str = "") {
  for post in unrelated_posts("\n\n{sign_off}") { write_post("{post.name}.md", post.text) }
}

pub data Blog { posts: Archive, warnings: List<Text> }

// Opens just the posts that the test has written.
pub fn open(draft: Str, draft_name: Str = "draft.md") -> Blog {
  write(draft_name, draft)
  contents = folder.load("blog", "./{draft_name}")
  Blog { posts: Archive.new(contents.posts), warnings: contents.warnings }
}

// Adds nine unrelated posts, which end with `sign_off`, to those that the test has written.
pub fn open_with(draft: Str, sign_off: Str = "") -> Blog {
  write_unrelated_posts(sign_off)
  open(draft)
}

pub const name_a = "2015-03-04-a.md"
pub const name_b = "2019-03-04-b.md"

// Post B and the draft are both `draft`.
pub fn blog_with_a(source: Str, draft: Str = kept) -> Blog {
  write_post(name_a, source)
  write_post(name_b, draft)
  open_with(draft)
}

// Describes each of the draft's relatives, in all three lists.
pub fn Blog.relatives(self) -> List<Text> {
  relatives.Relatives { reusing, retelling, alike } =
    relatives.of(@posts, @posts.draft() else panic("there's a draft"))
  reusing.map(
    reuse => "{@posts.post(reuse.post).name}: {reuse.passages.size} of {reuse.word_count()} words"
  )
    + retelling.map(retold => "{@posts.post(retold.post).name}: retold")
    + alike.map(likeness => "{@posts.post(likeness.post).name}: alike")
}

pub fn Blog.reuses_anything(self) -> Bool {
  List.filled_by(@posts.documents.size, id => @posts.oldest_partner(id)).any(id => id is not none)
}

// Follows the draft's first passage back, and lists the posts that have it.
pub fn Blog.timeline(self) -> List<Text> {
  draft = @posts.draft() else panic("there's a draft")
  run = relatives.of(@posts, draft).reusing[0].passages[0].left
  found = history.of(@posts, Appearance { post: draft, run })
  found.whole.map(each => {
    post = @posts.post(each.post)
    "{post.name} {post.date_label()}{if found.first == some(each.post) { " first" } else { "" }}"
  })
}

pub fn Blog.check_a_is_found(self, word_count: Int = 10) {
  expect @relatives() == [name_a, name_b].map(name => "{name}: 1 of {word_count} words")
  expect @timeline()[0] == "{name_a} 2015-03-04 first"
  expect @warnings.is_empty()
}
