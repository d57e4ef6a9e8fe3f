// The rules for quotes in front matter. `cut_value` finds where a quoted value ends, while the
// fields are split into lines. Then `split_outside` divides a line, and `unquoted` gives its text.
import /src/name_bytes
import ./syntax { Syntax }

// `escaped` is how the mark is written inside a pair of them.
table Quote | mark: Str | escaped: Str {
  double    | `"`       | `\"`
  single    | "'"       | "''"
}

fn quote_at(text: Str, at: Size) -> Quote? {
  match text.get(at) {
    some('"') => :double
    some('\'') => :single
    else => none
  }
}

pub fn is_opened(text: Str) -> Bool { quote_at(text, 0) is not none }

fn Quote.unescape(self, inside: Str) -> Text { inside.replace(@escaped, @mark) }

fn Quote.enclose(self, text: Str) -> Text { "{@mark}{text.replace(@mark, @escaped)}{@mark}" }

// Says that `rest` starts with an escape of two bytes. TOML's single quotes have none.
fn Quote.starts_escape(self, rest: [u8], syntax: Syntax) -> Bool {
  match self {
    :double => rest[0] == '\\'
    :single => syntax is :yaml and rest.starts_with(@escaped)
  }
}

fn unwrapped(text: Str) -> Text {
  if not text.has('\n') { return text }
  text.split('\n').map(line => line.trim()).filter(line => not line.is_empty()).join(" ")
}

// Reads the quoted value that `text` starts with, as one line, and also returns what follows. It
// goes by the syntax's own rules, since a wrong end would lose the fields below. TOML's triple
// quotes become ordinary ones, so that nothing later has to know of them.
pub fn cut_value(text: Str, syntax: Syntax) -> (Text, Str)? {
  quote = try quote_at(text, 0)
  is_triple = syntax is :toml and text.starts_with(quote.mark.repeat(3))
  marks = text[..if is_triple { 3 } else { 1 }]
  var at = marks.size
  while at < text.size {
    rest = text.bytes[at..]
    if quote.starts_escape(rest, syntax) {
      at += 2
    } else if not rest.starts_with(marks) or (is_triple and rest[1..].starts_with(marks)) {
      at += 1
    } else {
      inside = unwrapped(text[marks.size..at])
      value = if is_triple {
        Quote.double.enclose(Quote.double.unescape(inside))
      } else {
        "{marks}{inside}{marks}"
      }

      return (value, text[at + marks.size..])
    }
  }

  none
}

fn is_in_word(text: Str, at: Int) -> Bool {
  text.get(at) is some(byte) and name_bytes.plain.has(byte)
}

// Returns the end of the quoted words that start at this byte. Unlike `cut_value`, this meets marks
// in the middle of a value, where they may be apostrophes. So "Gran's" and "'90s" have no end.
fn end_of_quoted_words(text: Str, start: Size) -> Size? {
  if quote_at(text, start) is none or is_in_word(text, start - 1) { return none }
  for at in start + 1..text.size {
    if text[at] == text[start] and text[at - 1] != '\\' and not is_in_word(text, at + 1) {
      return at + 1
    }
  }

  none
}

// Splits at each `mark` that isn't in quotes.
pub fn split_outside(text: Str, mark: Str) -> List<Str> {
  var parts = List<Str>(), start: Size = 0, at: Size = 0
  while at < text.size {
    if text.bytes[at..].starts_with(mark) {
      parts.push(text[start..at])
      at += mark.size
      start = at
    } else {
      at = end_of_quoted_words(text, at) else (at + 1)
    }
  }

  parts.push(text[start..])
  parts
}

// Takes the quotes off a name, a value or an item, if it has one at each end.
pub fn unquoted(value: Str) -> Text {
  text = value.trim()
  quote = quote_at(text, 0) else return text
  quote.unescape(text[1..].strip_suffix(quote.mark) else return text)
}
