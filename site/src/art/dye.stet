// The colors of wool and thread.

pub data Dye { red: F64, green: F64, blue: F64 }

pub fn Dye.new(hex: u32) -> Dye {
  Dye { red: F64((hex >> 16) & 255), green: F64((hex >> 8) & 255), blue: F64(hex & 255) }
}

pub const cream = Dye(0xf8efd9)
pub const soot = Dye(0x2a1d1b)
pub const cochineal = Dye(0xc22f3d)
pub const marigold = Dye(0xeeab2a)
pub const teal = Dye(0x1f8f8f)
pub const rose = Dye(0xe65f96)
pub const leaf = Dye(0x5f8f3c)
pub const bark = Dye(0x6b4226)
pub const straw = Dye(0xd9b56c)

pub fn Dye.mixed(self, other: Dye, share: F64) -> Dye {
  Dye {
    red: @red + (other.red - @red) * share,
    green: @green + (other.green - @green) * share,
    blue: @blue + (other.blue - @blue) * share,
  }
}

pub fn Dye.lighter(self, share: F64) -> Dye { @mixed(Dye(0xfffcf0), share) }
pub fn Dye.darker(self, share: F64) -> Dye { @mixed(Dye(0x24120e), share) }

pub fn Dye.css(self) -> Text { "rgb({@red.round()} {@green.round()} {@blue.round()})" }

expect Dye(0x102030).mixed(Dye(0x3020ff), 0.5).css() == "rgb(32 32 152)"
