// Where a "#" begins a comment in front matter. That depends on what else it could be there.
import ./quotes
import ./syntax { Syntax }

// Where a name or a value would begin, any "#" does. This only shapes the lines, and drops no text.
pub fn is_blank_or_comment(text: Str) -> Bool { text.trim_start().get(0) is none | some('#') }

// Says that the rest of a line, after a closing quote or bracket, has no more than a comment. In
// YAML that needs a space first, so the quote in `color: "#fff"` closes nothing.
pub fn may_follow_value(line_end: Str, syntax: Syntax) -> Bool {
  is_blank_or_comment(line_end) and not (syntax is :yaml and line_end.starts_with("#"))
}

// In a list in brackets it needs a space before it, or the tag "c#" would lose its end.
pub fn starts_in_list(before: Str, rest: Str) -> Bool { rest[0] == '#' and before.ends_with(" ") }

// In any other value it needs a space after it too, or "Issue #4" would lose its number. An
// indented line may go on with a value, so there "#old" is text, though "#- old" isn't.
pub fn removed_from_line(line: Str) -> Str {
  start = line.trim_start().first_bytes(2)
  if line.starts_with("#") or start is "#" | "# " | "#-" { return "" }
  quotes.split_outside(line, " # ")[0].trim_end()
}

// After a flag it needs no space, since it can't be part of "true" or "false".
pub fn removed_from_flag(value: Str) -> Str { value.cut('#').0 }
