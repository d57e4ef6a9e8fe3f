import file_details
import system { FakeDisk }
import ./on_disk { write }

with Fs, Disk, FileInfo, FileControl = FakeDisk.new()

fn names(contents: Contents) -> List<Text> { contents.posts.map(found => found.name) }

test "posts are found in subfolders, and other files are passed over" {
  for name in ["2015/03/04/jam.HTML", "2016-01-01.txt", "jar.jpg", ".git/a.md", "2015/.b.md"] {
    write("blog/{name}", "Text")
  }

  contents = load("blog", none)
  expect names(contents) == ["2015/03/04/jam.HTML", "2016-01-01.txt"]
    and contents.warnings.is_empty()
}

test "a draft that's in the folder is read once, as the draft" {
  write("blog/2015-03-04.md", "Old")
  write("blog/2027-01-01.md", "New")
  contents = load("blog", "blog/2027-01-01.md")
  expect contents.posts.map(found => found.date_label()) == ["draft", "2015-03-04"]
}

test "a post that can't be read, or has no date, gets a warning" {
  write("blog/about.md", "Me")
  write("blog/wide.txt", [0xff, 0xfe, 'a', 0])
  contents = load("blog", none)
  expect names(contents) == ["about.md"]
  expect contents.warnings == [
    "about.md has no date, so it can't be a first appearance",
    "wide.txt was left out: it isn't UTF-8 text",
  ]
}

test "a link isn't followed, and gets a warning" {
  write("blog/2015-03-04.md", "Jam")
  file_details.make_symlink("blog/2015-03-04.md", "blog/latest.md")
  contents = load("blog", none)
  expect names(contents) == ["2015-03-04.md"]
  expect contents.warnings == ["latest.md was left out: it's a link"]
}

test "whatever the disk does, no post is left out without a warning" {
  written = ["2014-01-01.md", "old/2015-01-01.md", "old/2016-01-01.md"]
  for name in written { write("blog/{name}", "Jam") }
  write("draft.md", "Jam")
  simulate(() => {
    contents = load("blog", "draft.md") catch _ { return }  // The program then says why, and exits.
    expect names(contents).has("draft.md") and contents.posts.all(found => found.text == "Jam")
    left_out = contents.warnings.map(warning => copy warning.cut_text(" was left out: ").0)
    for name in written {
      expect names(contents).has(name) != left_out.any(path => "{name}/".starts_with("{path}/"))
    }
  })
}

test "a missing folder or draft is a failure" {
  expect load("blog", none) fails io.Error { reason: :missing, .. }
  write("blog/a.md", "")
  expect load("blog", "draft.md") fails io.Error { reason: :missing, .. }
}

test "a byte-order mark and Windows-1252 are understood" {
  expect decode("\u{feff}café").text == "café"
  expect decode([0x80, 0x93, 'I', 0x92, 'm', 0x94, 0x9f, 0xe9]).text == "€“I’m”Ÿé"
}

// Bytes that aren't UTF-8, and how Windows-1252 reads them. After the first few come a character
// that's cut off, one that's too long, half of a surrogate pair and one that's past Unicode's end.
const strays: List<(List<u8>, Str)> = [
  ([0xa3], "£"),
  ([0x92], "’"),
  ([0xe9], "é"),
  ([0xff], "ÿ"),
  ([0xe2, 0x80], "â€"),
  ([0xc0, 0xaf], "À¯"),
  ([0xed, 0xb0, 0x80], "í°€"),
  ([0xf4, 0x91, 0x80, 0x80], "ô‘€€"),
]

const well_formed: [Str; 6] = ["a", "£", "’", "蜂", "\u{fffd}", "🐝"]

test "each character of a post or the draft is read as it was written, and a mix gets a warning" (
  choices: List<(u8, u8?)>,
  has_order_mark: Bool,
) {
  var bytes = concat([if has_order_mark { "\u{feff}" } else { "" }]), text = ""
  for (char, stray) in choices {
    bytes.extend(well_formed[char % 6])
    text.add(well_formed[char % 6])
    (written, meant) = strays[(stray else continue) % 8]
    bytes.extend(written)
    text.add(meant)
  }

  write("blog/2015-03-04.txt", bytes)
  write(each("blog/new.txt", "new.txt"), bytes)
  contents = load("blog", if Fs.files.has("new.txt") { "new.txt" } else { "blog/new.txt" })
  expect contents.posts.map(found => found.text) == [text, text]

  is_mixed = choices.any(((_, stray)) => stray is not none)
    and (has_order_mark or choices.any(((char, _)) => char % 6 != 0))
  expect contents.warnings.map(warning => copy warning.cut_text(" mixes ").0).join(", ")
    == if is_mixed { "new.txt, 2015-03-04.txt" } else { "" }
}
