// Goes from a folder of files to what the screens show.
import system { FakeDisk }
import ./archive { Archive }
import ./folder
import ./keyboard { frame_after, text_in }
import ./relatives
import ./screens/styles

with Fs, Disk, FileInfo, FileControl = FakeDisk.new()

fn write(name: Str, bytes: [u8]) { Fs.files["blog/{name}"] = copy bytes }

data Blog { posts: Archive, warnings: List<Text> }

// Adds nine unrelated posts, which end with `sign_off`, to those that the test has written.
fn open_with(draft: Str, sign_off: Str = "") -> Blog {
  for day in 1..=9 {
    write("2020-01-0{day}.md", "Nothing{day} happened{day}.\n\n{sign_off}")
  }

  Fs.files["draft.md"] = copy draft.bytes
  contents = folder.load("blog", "draft.md")
  Blog { posts: Archive.new(contents.posts), warnings: contents.warnings }
}

// Describes each of the draft's relatives, in both lists.
fn Blog.relatives(self) -> List<Text> {
  found = relatives.of(@posts, @posts.draft() else panic("there's a draft"))
  found.reusing.map(
    reuse => "{@posts.post(reuse.post).name}: {reuse.passages.size} of {reuse.word_count()} words"
  ) + found.alike.map(likeness => "{@posts.post(likeness.post).name}: alike")
}

fn Blog.reuses_anything(self) -> Bool {
  List.filled_by(@posts.documents.size, id => @posts.oldest_partner(id)).any(id => id is not none)
}

const gate = "Thanks for reading, and mind the gate on your way out."

test "the sign-off's last word doesn't hide a repeat that has that word" {
  cat = "The cat would not come out until Tuesday"
  write("a.md", "{cat}.\n\n{gate}")
  blog = open_with("{cat}.\n\n{gate}", gate)
  expect blog.relatives() == ["a.md: 1 of 8 words"]

  frame = frame_after(blog.posts, "")
  expect text_in(frame, styles.reuse) == cat
  expect text_in(frame, styles.muted).contains(gate.trim_suffix("."))
}

test "the sign-off's last word isn't left off the ends of a passage" {
  (told, love) =
    ("You never know what a hive of bees will do to you", "As ever, my love to all of you.")
  write("a.md", "{told}. Ours stung.\n\n{love}")
  blog = open_with("{told}. Mine swarmed.\n\n{love}", love)
  expect blog.relatives() == ["a.md: 1 of 12 words"]
  expect text_in(frame_after(blog.posts, ""), styles.reuse) == told
}

test "a sign-off with a PS after it doesn't make a passage of seven words" {
  sign_off = each(gate, "Love, Maggie")
  text = "Six jars of jelly set overnight.\n\n{sign_off}\n\nPS"
  write("a.md", "{text} plums")
  expect not open_with("{text} pears", sign_off).reuses_anything()
}

test "the sign-off's last word is discounted where it ends a post" {
  text = "Seven jars of quince jelly set overnight, Maggie"
  write("a.md", text)
  expect not open_with(text, "Love, Maggie").reuses_anything()
}
