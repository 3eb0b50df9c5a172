// The colors, from the 256 that nearly every terminal has.
import extra/tui { Color }

pub const earth = Color.numbered(238)
pub const grit = Color.numbered(240)
pub const floor = Color.numbered(233)
pub const straw = Color.numbered(220)
pub const ink = Color.numbered(16)
pub const vole = Color.numbered(231)

pub const dark_fur = Color.numbered(52)
pub const fur = Color.numbered(94)
pub const face = Color.numbered(130)
pub const belly = Color.numbered(137)
pub const muzzle = Color.numbered(180)

pub const moss = Color.numbered(70)
pub const frost = Color.numbered(159)
pub const water = Color.numbered(33)
pub const danger = Color.numbered(124)
