// The two kinds of front matter that are written between fences.

pub table Syntax | fence: Str {
  yaml           | "---"
  toml           | "+++"
}

// Returns what follows the closing fence that `text` starts with.
pub fn Syntax.after_fence(self, text: Str) -> Str? {
  if self is :yaml and text.starts_with("...") { text[3..] } else { text.strip_prefix(@fence) }
}
