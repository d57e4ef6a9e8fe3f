// These tests run the real main on a fake terminal and disk.
import sockets { FakeSignals }
import system { FakeDisk, FakeEnv, FakeLog, FakeStdin, FakeStdout }
import unix { FakeTerminal }
import ./samples { story }

fn disk() -> FakeDisk {
  var files = FakeDisk.new()
  files.files["blog/2014-05-04.md"] = concat(["# Chapel bees\n{story}"])
  files.files["draft.md"] = concat(["# Again\n{story}"])
  files
}

with Env = FakeEnv { vars: Map(), arguments: ["blog", "draft.md"] },
  Fs, Disk, FileInfo, FileControl = disk(),
  Log = FakeLog.new(),
  Signals = FakeSignals.new(),
  Stdin = FakeStdin { input: [], stays_open: true },
  Stdout, Console = FakeStdout.new(),
  Terminal = FakeTerminal.new()

test "it shows the posts until q, and leaves the terminal and the files as they were" {
  run_as_written()  // If the q were lost, the program would rightly keep running.
  Stdin.after(1s, "q")
  expect main() == 0 and Terminal.mode is :normal
  expect Stdout.out.contains("Chapel bees") and Fs.files == disk().files
}

test "Ctrl-C isn't a success" {
  run_as_written()
  Stdin.after(1s, "\x03")
  expect main() == 130
}

test "the terminal is put back after SIGTERM" {
  run_as_written()
  Signals.after(1s, :term)
  _ = main()
  expect Terminal.mode is :normal and Signals.exit_signal == :term
}

test "it says so if there's no terminal" {
  Terminal.attached = false
  expect main() == 1 and Log.lines.any(line => line.contains("can't use the terminal"))
}

test "it says so if the draft is missing" {
  _ = Fs.files.swap_remove("draft.md")
  expect main() == 1 and Log.lines == [`written: "draft.md": no such file or folder`]
}

test "it says so if the folder has no posts" {
  _ = Fs.files.swap_remove("blog/2014-05-04.md")
  Fs.files["blog/hive.jpg"] = []
  expect main() == 1 and Log.lines.any(line => line.contains("no posts"))
}
