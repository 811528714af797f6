// Colors in sRGB, with each channel from 0 to 255.

pub data Color { red: F64, green: F64, blue: F64 }

pub const white = rgb(0xffffff)
pub const gold = rgb(0xffc93c)
pub const ivory = rgb(0xf4eedc)
pub const mortar = rgb(0x05070f)

pub fn rgb(hex: u32) -> Color {
  Color { red: F64(hex >> 16), green: F64((hex >> 8) & 255), blue: F64(hex & 255) }
}

// Moves toward another color. An amount outside 0 to 1 stops at the nearer end.
pub fn Color.mix(self, other: Color, amount: F64) -> Color {
  part = amount.clamp(0, 1)
  Color {
    red: @red + (other.red - @red) * part,
    green: @green + (other.green - @green) * part,
    blue: @blue + (other.blue - @blue) * part,
  }
}

// Darkens the color for a level below 1, and pales it for one above.
pub fn Color.lit(self, level: F64) -> Color {
  if level < 1 { mortar.mix(self, level) } else { @mix(white, level - 1) }
}

pub fn Color.hex(self) -> Text {
  channels = [@red, @green, @blue].map(channel => channel.round().to_int_clamped(0, 255).hex(2))
  "#" + channels.join("")
}

expect rgb(0x0a80ff).hex() == "#0a80ff"
expect rgb(0).mix(white, 0.5).hex() == "#808080"
expect gold.lit(1) == gold and gold.lit(9) == white and gold.lit(-1) == mortar
