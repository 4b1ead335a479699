pub data Color { red: F64, green: F64, blue: F64 }

// Takes a color as CSS writes it, such as 0xffd9a0.
pub fn Color.new(hex: Int) -> Color {
  Color { red: F64((hex >> 16) & 255), green: F64((hex >> 8) & 255), blue: F64(hex & 255) }
}

pub fn Color.mixed(self, other: Color, share: F64) -> Color {
  part = share.clamp(0.0, 1.0)
  Color {
    red: @red + (other.red - @red) * part,
    green: @green + (other.green - @green) * part,
    blue: @blue + (other.blue - @blue) * part,
  }
}

pub fn Color.css(self, opacity: F64 = 1.0) -> Text {
  "rgb({byte(@red)} {byte(@green)} {byte(@blue)} / {(opacity * 100.0).to_int_clamped(0, 100)}%)"
}

fn byte(channel: F64) -> Int { channel.round().to_int_clamped(0, 255) }

// The CSS for a color that's `share` of the way between two others.
pub fn blend(from: Int, to: Int, share: F64) -> Text { Color(from).mixed(Color(to), share).css() }

expect blend(0x000000, 0x204060, 0.5) == "rgb(16 32 48 / 100%)"
