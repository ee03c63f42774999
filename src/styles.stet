// The colors of the screen.
import extra/tui { Style }

pub const plain = Style {}
pub const muted = Style { dim: true }
pub const strong = Style { bold: true }
pub const selected = Style { reverse: true }
pub const key = Style { color: :cyan, bold: true }
pub const good = Style { color: :green, bold: true }
pub const bad = Style { color: :red, bold: true }

// The marks for sam, the claps and khali.
pub const mark = Style { color: :yellow, bold: true }
pub const playhead = Style { bold: true, reverse: true }
pub const miss = Style { color: :white, background: :red, bold: true }

// These are among the eight colors that every terminal has, so that they never merge.
pub const lead_in = Style { color: :black, background: :magenta }

pub const pause = Style { color: :white, background: :blue }

pub const round = Style { color: :black, background: :white }

pub const repetitions = [
  Style { color: :black, background: :cyan },
  Style { color: :black, background: :yellow },
  Style { color: :black, background: :green },
]
