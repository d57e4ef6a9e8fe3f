// Leaves out the web addresses that are pasted into text, in any format.

const address_starts: [Str; 3] = ["http://", "https://", "www."]

const address_bytes =
  ascii_set_where(byte => byte is '!'..='~' and byte is not '"' | '<' | '>' | '|')

const closing_marks = ascii_set(".,;:!?)]'")

fn starts_address(text: Str, at: Size) -> Bool {
  if text.get(at - 1) is some(before) and before.is_letter() { return false }
  address_starts.any(
    start => text.bytes[at..].first_items(start.size).equals_no_case_ascii(start)
      and text.get(at + start.size) is some('a'..='z' | 'A'..='Z' | '0'..='9')
  )
}

// Returns the size of the address that `text` starts with. It ends at a bracket that it didn't
// open.
fn pasted_size(text: Str) -> Size {
  var open_counts = [0; 3]
  for at, byte in text.bytes {
    if not address_bytes.has(byte) { return at }
    if "([\{".find(byte) is some(kind) { open_counts[kind] += 1 }
    if ")]}".find(byte) is some(kind) {
      if open_counts[kind] == 0 { return at }
      open_counts[kind] -= 1
    }
  }

  text.size
}

// One web address has enough words to pass for a passage. The punctuation after it is kept.
pub fn without_addresses(text: Str) -> Text {
  var shown = "", kept_from: Size = 0
  for at, byte in text.bytes {
    if at < kept_from or byte is not 'h' | 'H' | 'w' | 'W' or not starts_address(text, at) {
      continue
    }

    shown.add(text[kept_from..at])
    kept_from = at + pasted_size(text[at..])
    while closing_marks.has(text[kept_from - 1]) { kept_from -= 1 }
  }

  shown + text[kept_from..]
}
