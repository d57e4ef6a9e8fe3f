// Leaves out the parts of Markdown that a reader never sees, and that may span several blocks.
import /src/elements

fn is_import(line: Str) -> Bool {
  (_, some(path)) = line.cut_text(" from ") else return false
  line.starts_with("import ") and path.get(0) is some('"' | '\'') and not path.trim().has(' ')
}

// MDX may begin with lines such as `import Figure from "./figure"`.
pub fn without_imports(source: Str) -> Str {
  var rest = source
  while rest.trim_start().cut('\n') is (line, some(after)) and is_import(line) { rest = after }
  rest
}

// Puts `gap` in place of everything from each `open` to the next `close`. One that isn't closed
// before the next `open` is just text.
pub fn without_enclosed(source: Str, open: Str, close: Str, gap: Str = "") -> Text {
  (before, some(rest)) = source.cut_text(open) else return source
  var shown: Text = before
  for part in rest.split_text(open) {
    if part.cut_text(close) is (_, some(after)) {
      shown.add(gap + after)
    } else {
      shown.add(open + part)
    }
  }

  shown
}

// Comments, the template tags of Jekyll and Hugo, and embedded scripts and styles.
pub const marks: List<(Str, Str)> = [
  ("<!--", "-->"),
  (`{/*`, `*/}`),
  (`{{`, `}}`),
  (`{%`, `%}`),
  ("<script", "</script>"),
  ("<SCRIPT", "</SCRIPT>"),
  ("<style", "</style>"),
  ("<STYLE", "</STYLE>"),
]

pub fn visible_part(take text: Text) -> Text {
  for (open, close) in marks { text = without_enclosed(text, open, close) }
  for name in elements.players {
    text = without_enclosed(text, "<{name}", "</{name}>", gap: " ")
  }

  text
}
