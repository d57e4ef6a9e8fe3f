// Browses twelve years of long weekly posts with the built program, PROGRAM, on a terminal of its
// own. It goes from the draft to the first appearance of a story that the draft reuses, and to the
// earliest telling of one that it retells. Then it ignores the sign-off of the last four years.
import exec
import io
import net
import random
import settings
import tasks
import time { Date }
import extra/tui

const weeks = 12 * 52
const paragraphs_per_post = 15
const story = "My grandmother kept her bees behind the old chapel."
const sign_off = "Thanks for reading, and mind the gate on your way out."
const reused_in_weeks = [100, 300, 600]
const fruit = "Quince, medlar, damson, sloe, rowan, elder, hazel, walnut."
const retold_in_weeks = [50, 620]
const plug = "If you enjoyed this post, please subscribe to my weekly newsletter."

// As in real prose, a few words are everywhere and most are rare.
fn paragraph(edit rng: random.Rng) -> Text {
  List.filled_by(100, _ => "w{rng.below(1 << (1 + rng.below(15)))}").join(" ")
}

fn write_blog(plugged_weeks: Int = 0) {
  io.make_folders("blog")
  var rng = random.new(1)
  for week in 0..weeks {
    var paragraphs = List.filled_by(paragraphs_per_post, _ => paragraph(edit rng))
    if reused_in_weeks.has(week) { paragraphs.push(story) }
    if retold_in_weeks.has(week) { paragraphs.push(fruit.replace(",", " {week}")) }
    paragraphs.push(sign_off)
    if week >= weeks - plugged_weeks { paragraphs.push(plug) }
    date = Date { year: 2014, month: 1, day: 5 }.plus_days(7 * week) else panic("it's before 9999")
    text = "---\ntitle: Week {week}\ndate: {date}\n---\n{paragraphs.join("\n\n")}"
    io.save("blog/{week}.md", text, durable: false)
  }

  io.save("draft.md", "{story.upper_ascii()}\n\n{fruit}\n\n{sign_off}")
}

// Plays the program's output on `screen`, which is a terminal emulator, until that shows `text`.
fn wait_for(terminal: net.Conn, edit screen: tui.Pane, text: Str) {
  while not screen.frame(0).text().contains(text) {
    output = tasks.limit_waits(60s, () => terminal.next()) catch _ { none }
    _ = screen.push(output else panic("it didn't show {text}, but {screen.frame(0).text()}"))
  }
}

// Runs a command on a terminal. For each step, it types the keys and waits for the text.
fn play(command: exec.Command, steps: [(Str, Str)]) {
  options = exec.Start {
    input: :terminal,
    output: :terminal,
    rows: 24,
    columns: 80,
    input_permit: exec.any_input(),
  }

  :started(child) = exec.start(command, options) else panic("it didn't start")
  terminal = Exec.stream(child, :input) else panic("it has no terminal")
  var screen = tui.Pane.new(80, 24, 0)
  for (keys, text) in steps {
    terminal.add(keys.bytes)
    wait_for(terminal, edit screen, text)
  }

  terminal.add("q".bytes)

  // Read to the end, since it can't end while the terminal's buffer is full.
  while tasks.limit_waits(10s, () => terminal.next()) is not none {}
  if not exec.wait_for_end(child) is :exited(0) { panic("it didn't end cleanly") }
}

fn main() {
  program = settings.text("PROGRAM") else panic("PROGRAM isn't set")
  if not exec.output("{program} --help").contains("--ignore TEXT") {
    panic("the help lacks --ignore")
  }

  write_blog()
  play("{program} blog draft.md", [
    ("", "Reuse passages (3)"),
    ("\x1b[B\r", "Side by side"),
    ("\r", "First appearance: 2015-12-06  Week 100"),
    ("\x1b\x1b\t\r\r", "Earliest telling: 2014-12-21  Week 50"),
    ("\x1b\x1b\x1b", "retells 2014"),
  ])

  write_blog(plugged_weeks: 4 * 52)
  io.save("draft.md", "{story}\n\n{plug}")
  (first, second) = (exec.any_argument(plug), exec.any_argument(story))
  play("{program} blog draft.md", [("", "Reuse passages (210)"), ("\x1b", "repeats 2021")])
  play("{program} --ignore {first} blog draft.md", [
    ("", "Reuse passages (3)"),
    ("\x1b", "retells 2014"),
  ])
  play("{program} --ignore {first} blog draft.md --ignore {second}", [("", "Reuse passages (0)")])
}
