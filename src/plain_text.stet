// Finds the prose in plain text, where a blank line ends a paragraph and nothing is markup.
import ./prose { Prose }

pub fn read(source: Str) -> Prose {
  var found = Prose {}
  lines = source.lines()
  for paragraph in lines.split_where(line => line.is_blank()) {
    found.add_paragraph(paragraph.join("\n"))
  }

  found
}
