// written [--ignore TEXT]... FOLDER [DRAFT]
//
// Browses a folder of blog posts by the passages and the uncommon words that they share.
import cli
import io
import screen_io { ScreenIo }
import terminal
import extra/term_ui as ui
import ./app { App }
import ./archive { Archive }
import ./folder
import ./ignoring

// Shows where your posts, or a new draft, repeat what you've written before.
data Options {
  folder: cli.File,           // the posts, as Markdown, HTML or .txt files
  draft: cli.File?,           // a file to compare with them
  ignore: List<cli.AnyText>,  // text that shouldn't relate posts, such as a sign-off
}
  where ignore.all(each => ignoring.has_words(each.text())),
    "--ignore was given a TEXT with no words"

Options is cli.Cli {
  folder as "FOLDER", draft as "DRAFT", ignore as "--ignore TEXT"
}

// How long the program has to finish after a signal such as SIGTERM.
const time_to_stop = 5s

fn browse(posts: Archive, warnings: [Text]) -> ui.Ending {
  var state = App.new(posts)

  // No key uses Alt, so Esc and a quick second key are two keys. The mouse is left to the terminal,
  // for copying text.
  options = ui.Options { uses_alt: false, uses_mouse: false }
  (ending, received) = terminal.full_screen(time_to_stop, screen => with ScreenIo = screen.io() {
    ui.run(edit state, options, (edit current, edit provider) => with ui.View = edit provider {
      current.show(posts, warnings)
    })
  })

  // If a signal stopped the program, it exits by that signal once main has returned.
  if received is some(signal) { Signals.exit_with_signal(signal) }
  ending
}

fn main() -> u8 {
  claim never uses files except [files.read]

  options = cli.read<Options>("written") catch e { return cli.report(e) }
  contents = folder.load(options.folder.path(), options.draft?.path()) catch e {
    return io.report(1, "written: {e}")
  }

  if contents.posts.all(post => post.is_draft) {
    for warning in contents.warnings { io.print_error("written: {warning}") }
    return io.report(1, "written: no posts (.md, .html or .txt) were found in {options.folder}")
  }

  posts = Archive.new(take contents.posts, options.ignore.map(each => each.text()))
  mistyped =
    posts.missing_texts().map(text => "--ignore “{text}” wasn't found, so it may be mistyped")
  ending = browse(posts, mistyped + contents.warnings) catch e {
    return io.report(1, "written: can't use the terminal: {e}")
  }

  match ending {
    :quit => 0
    :interrupted => 130  // as a shell reports Ctrl-C
  }
}
