// What each color on the screen means.
import extra/tui { Style }

pub const plain = Style {}
pub const heading = Style { bold: true }
pub const muted = Style { dim: true }
pub const crowded = Style { color: :red, bold: true }
pub const warning = Style { color: :yellow, bold: true }
pub const provisional = Style { color: :cyan }
pub const corrected = Style { color: :green }
pub const rejected = Style { color: :magenta }
pub const changed = Style { color: :green, bold: true, underline: true }
