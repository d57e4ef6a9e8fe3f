// Browses twelve years of long weekly posts with the built program, PROGRAM, on a terminal of its
// own. It goes from the draft to the first appearance of a story that the draft reuses, and to the
// earliest telling of one that it retells.
import exec
import io
import net
import random
import settings
import tasks
import time { Date }
import extra/tui

const weeks = 12 * 52
const paragraphs_per_post = 15
const story = "My grandmother kept her bees behind the old chapel."
const sign_off = "Thanks for reading, and mind the gate on your way out."
const reused_in_weeks = [100, 300, 600]
const fruit = "Quince, medlar, damson, sloe, rowan, elder, hazel, walnut."
const retold_in_weeks = [50, 620]

// As in real prose, a few words are everywhere and most are rare.
fn paragraph(edit rng: random.Rng) -> Text {
  List.filled_by(100, _ => "w{rng.below(1 << (1 + rng.below(15)))}").join(" ")
}

fn write_blog() {
  io.make_folders("blog")
  var rng = random.new(1)
  for week in 0..weeks {
    var paragraphs = List.filled_by(paragraphs_per_post, _ => paragraph(edit rng))
    if reused_in_weeks.has(week) { paragraphs.push(story) }
    if retold_in_weeks.has(week) { paragraphs.push(fruit.replace(",", " {week}")) }
    paragraphs.push(sign_off)
    date = Date { year: 2014, month: 1, day: 5 }.plus_days(7 * week) else panic("it's before 9999")
    text = "---\ntitle: Week {week}\ndate: {date}\n---\n{paragraphs.join("\n\n")}"
    io.save("blog/{week}.md", text, durable: false)
  }

  io.save("draft.md", "{story.upper_ascii()}\n\n{fruit}\n\n{sign_off}")
}

// Plays the program's output on `screen`, which is a terminal emulator, until that shows `text`.
fn wait_for(terminal: net.Conn, edit screen: tui.Pane, text: Str) {
  while not screen.frame(0).text().contains(text) {
    output = tasks.limit_waits(60s, () => terminal.next()) catch _ { none }
    _ = screen.push(output else panic("it didn't show {text}, but {screen.frame(0).text()}"))
  }
}

fn main() {
  program = settings.program("PROGRAM") else panic("PROGRAM isn't set")
  options = exec.Start {
    input: :terminal,
    output: :terminal,
    rows: 24,
    columns: 80,
    input_permit: exec.any_input(),
  }

  write_blog()
  :started(child) = exec.start("{program} blog draft.md", options) else panic("it didn't start")
  terminal = Exec.stream(child, :input) else panic("it has no terminal")
  var screen = tui.Pane.new(80, 24, 0)
  wait_for(terminal, edit screen, "Reuse passages (3)")
  terminal.add("\x1b[B\r".bytes)
  wait_for(terminal, edit screen, "Side by side")
  terminal.add("\r".bytes)
  wait_for(terminal, edit screen, "First appearance: 2015-12-06  Week 100")
  terminal.add("\x1b\x1b\t\r\r".bytes)
  wait_for(terminal, edit screen, "Earliest telling: 2014-12-21  Week 50")
  terminal.add("\x1b\x1b\x1b".bytes)
  wait_for(terminal, edit screen, "retells 2014")
  terminal.add("q".bytes)

  // Read to the end, since it can't end while the terminal's buffer is full.
  while tasks.limit_waits(10s, () => terminal.next()) is not none {}
  if not exec.wait_for_end(child) is :exited(0) { panic("it didn't end cleanly") }
}
