// The styles that the screens share.
import extra/tui { Style }

pub const plain = Style {}
pub const strong = Style { bold: true }
pub const muted = Style { dim: true }
pub const heading = Style { color: :cyan, bold: true }
pub const good = Style { color: :green }
pub const notable = Style { color: :yellow }
pub const bad = Style { color: :red, bold: true }
