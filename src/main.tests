// These tests run the real main on a fake terminal and disk.
import sockets { FakeSignals }
import system { FakeDisk, FakeEnv, FakeLog, FakeStdin, FakeStdout }
import unix { FakeTerminal }
import ./keyboard { check_in_order }
import ./on_disk { name_a, name_b, write, write_post, write_unrelated_posts }
import ./samples { kept, story }

fn disk() -> FakeDisk {
  var files = FakeDisk.new()
  files.files["blog/2014-05-04.md"] = concat(["# Chapel bees\n{story}"])
  files.files["draft.md"] = concat(["# Again\n{story}"])
  files
}

with Env = FakeEnv { vars: Map(), arguments: ["blog", "draft.md"] },
  Fs, Disk, FileInfo, FileControl = disk(),
  Log = FakeLog.new(),
  Signals = FakeSignals.new(),
  Stdin = FakeStdin { input: [], stays_open: true },
  Stdout, Console = FakeStdout.new(),
  Terminal = FakeTerminal.new()

test "it shows the posts until q, and leaves the terminal and the files as they were" {
  run_as_written()  // If the q were lost, the program would rightly keep running.
  Stdin.after(1s, "q")
  expect main() == 0 and Terminal.mode is :normal
  expect Stdout.out.contains("Chapel bees") and Fs.files == disk().files
}

test "Ctrl-C isn't a success" {
  run_as_written()
  Stdin.after(1s, "\x03")
  expect main() == 130
}

test "the terminal is put back after SIGTERM" {
  run_as_written()
  Signals.after(1s, :term)
  _ = main()
  expect Terminal.mode is :normal and Signals.exit_signal == :term
}

test "it says so if there's no terminal" {
  Terminal.attached = false
  expect main() == 1 and Log.lines.any(line => line.contains("can't use the terminal"))
}

test "it says so if the draft is missing" {
  _ = Fs.files.swap_remove("draft.md")
  expect main() == 1 and Log.lines == [`written: "draft.md": no such file or folder`]
}

test "it says so if the folder has no posts" {
  _ = Fs.files.swap_remove("blog/2014-05-04.md")
  Fs.files["blog/hive.jpg"] = []
  expect main() == 1 and Log.lines.any(line => line.contains("no posts"))
}

// Types some keys and then Ctrl-C, and returns all that the program drew.
fn drawn_with(arguments: [Text], keys: Str = "") -> Text {
  run_as_written()
  Env.arguments = arguments
  if not keys.is_empty() { Stdin.after(1s, keys) }
  Stdin.after(2s, "\x03")
  expect main() == 130
  Stdout.out.utf8_lossy()
}

test "--ignore may come anywhere, and its text may begin with a dash" {
  var arguments: List<Text> = ["blog", "draft.md"]
  at = each(0..3)
  arguments.insert(at, each(copy story, "--{story}"))
  arguments.insert(at, "--ignore")
  expect drawn_with(arguments).contains("Reuse passages (0)")
}

test "each --ignore counts" {
  (one, two) = (["--ignore=my", "blog", "draft.md"].map(word => copy word), each(false, true))
  drawn = drawn_with(if two { one + ["--ignore", "chapel"] } else { one })
  expect drawn.contains("Reuse passages ({Int(not two)})")
}

test "a text with no words is refused before the screen opens" {
  text = each<Text>("", "...", " \n", "https://example.com/shop")
  Env.arguments = ["blog", "--ignore", story, "--ignore", text]
  expect main() == 2 and Stdout.out.is_empty()
  expect Log.lines.any(line => line.contains("--ignore was given a TEXT with no words"))
}

test "a text that isn't found gets one warning, which quotes it, before those about files" {
  Fs.files["blog/undated.md"] = []
  drawn =
    drawn_with(["blog", "draft.md", "--ignore=Kept her WASPS!", "--ignore=Kept her WASPS!"], "!")
  expect drawn.contains("Reuse passages (1)") and drawn.contains("! 2 warnings")

  (_, later) = drawn.cut_text("--ignore “Kept her WASPS!” wasn't found")
  expect later is some(rest) and rest.contains("undated.md has no date")
}

test "a text that's only in a title isn't found, and hides no repeat" {
  Fs.files.clear()
  write_post(name_a, "---\ntitle: Buy my honey\n---\n{kept}")
  write_post(name_b, kept)
  write_unrelated_posts()
  write("draft.md", kept)
  drawn = drawn_with(["blog", "draft.md", "--ignore", "Buy my honey"], "!")
  check_in_order(drawn, [
    "Reuse passages (2)",
    "2015-03-04  Buy my honey",
    "1 passage, 10 words",
    name_b,
    "1 passage, 10 words",
    "! 1 warning",
    "--ignore “Buy my honey” wasn't found",
  ])
}
