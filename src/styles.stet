// What each color means on the screen.
import extra/tui { Style }

pub const muted = Style { dim: true }
pub const strong = Style { bold: true }
pub const good = Style { color: :green }
pub const bad = Style { color: :red }
pub const doubtful = Style { color: :yellow }
pub const claimed = Style { color: :yellow }
pub const allowed = Style { color: :cyan }
pub const legendary = Style { color: :magenta }
