// Each style differs by more than its color, so that they can be told apart under NO_COLOR.
import extra/tui { Style }

pub const heading = Style { bold: true }
pub const muted = Style { dim: true }
pub const warning = Style { color: :red, bold: true }
pub const uncommon_word = Style { color: :cyan, bold: true }

// The reuse that's selected, and any other.
pub const reuse = Style {
  color: :numbered(16),
  background: :numbered(222),
  bold: true,
  underline: true,
}

pub const other_reuse = Style { color: :yellow, underline: true }

// A retelling's key words. They're never underlined, since that means a passage.
pub const key_word = Style {
  color: :numbered(16),
  background: :numbered(151),
  bold: true,
  italic: true,
}
