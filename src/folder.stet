// Reads the posts and the draft from the disk.
import io
import ./post { Format, Post }

pub data Contents {
  posts: List<Post> = [],
  // What was left out, may be misread or has no date. Each could hide a first appearance, so the
  // writer is told.
  warnings: List<Text> = [],
}

// What Windows-1252 has from 0x80 to 0x9f. The rest of it is Latin-1.
const windows_extras: List<Char> = "€ ‚ƒ„…†‡ˆ‰Š‹Œ Ž  ‘’“”•–—˜™š›œ žŸ".char_list()

fn windows_char(byte: u8) -> Char { windows_extras.get(Int(byte) - 0x80) else Char(byte) }

// `is_mixed` says that the bytes had both encodings, beyond plain ASCII.
data Decoded { text: Text, is_mixed: Bool = false }

const byte_order_mark = "\u{feff}"

// Old posts are often in Windows-1252, so that's assumed of any byte that isn't part of a UTF-8
// character.
fn decode(bytes: [u8]) -> Decoded {
  if bytes.utf8() is some(text) { return Decoded { text: text.trim_prefix(byte_order_mark) } }
  var text = "", is_mixed = false, at: Size = 0
  while at < bytes.size {
    (char, size) = bytes.decode_char(at) else (windows_char(bytes[at]), 1)
    text.push_char(char)
    if size > 1 { is_mixed = true }
    at += size
  }

  Decoded { text: text.trim_prefix(byte_order_mark), is_mixed }
}

fn Contents.read_post(edit self, path: Path, name: Str, format: Format) -> Post {
  bytes = io.read(path)
  if bytes.has(0) { fail io.error(path, :not_utf8) }  // UTF-16, or a word processor's file.
  decoded = decode(bytes)
  if decoded.is_mixed {
    @warnings.push("{name} mixes UTF-8 with Windows-1252, so some of it may be misread")
  }

  Post.parse(name, format, decoded.text)
}

fn Contents.add_draft(edit self, path: Path) {
  shown = path.display()
  name = shown.cut_last('/').1 else shown
  found = @read_post(path, name, post.format_of(name) else :plain)
  @posts.push(found.into_draft())
}

fn is_hidden(name: Str) -> Bool { name.split('/').any(part => part.starts_with(".")) }

fn Contents.add(edit self, entry: io.WalkEntry, draft: Path?) {
  if is_hidden(entry.name) or entry.stat.kind is :folder { return }

  // A link leads either out of the folder, or to posts that would then be read twice.
  if entry.stat.kind is :link {
    return @warnings.push("{entry.name} was left out: it's a link")
  }

  format = post.format_of(entry.name) else return

  // A draft that's kept among the posts would otherwise repeat itself from start to finish.
  if draft is some(path) and io.is_same_file(path, entry.path) { return }

  found = @read_post(entry.path, entry.name, format)
  if found.published is none {
    reason = if found.is_unpublished { "is unpublished" } else { "has no date" }
    @warnings.push("{entry.name} {reason}, so it can't be a first appearance")
  }

  @posts.push(found)
}

// Fails if the folder itself or the draft can't be read.
pub fn load(folder: Path, draft: Path?) -> Contents {
  var contents = Contents {}
  if draft is some(path) { contents.add_draft(path) }

  entries = io.walk(folder, below => not is_hidden(below), on_failure: (below, e) => {
    contents.warnings.push("{below} was left out: {e.reason}")
  })

  for entry in entries {
    contents.add(entry, draft) catch e {
      contents.warnings.push("{entry.name} was left out: {e.reason}")
    }
  }

  contents
}
