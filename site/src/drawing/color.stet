// Colors are numbers such as 0xffcc00, so that the time of day can mix and tint them.

pub type Color = Int

pub const white = 0xffffff
pub const cream = 0xfff4dc
pub const ink = 0x14243a
pub const gold = 0xffc94d
pub const red = 0xe04a3f
pub const timber = 0x7a5236
pub const lamplight = 0xffe08a

fn channel(color: Color, shift: Int) -> Int { (color >> shift) & 255 }

pub fn channels(color: Color) -> (Int, Int, Int) {
  (channel(color, 16), channel(color, 8), channel(color, 0))
}

fn combine(one: Color, other: Color, rule: fn(F64, F64) -> F64) -> Color {
  [16, 8, 0].sum(shift => {
    rule(F64(channel(one, shift)), F64(channel(other, shift))).round().to_int_clamped(0, 255)
      << shift
  })
}

pub fn mix(from: Color, to: Color, share: F64) -> Color {
  combine(from, to, (start, end) => start + (end - start) * share)
}

pub fn lit_by(color: Color, light: Color) -> Color {
  combine(color, light, (own, falling) => own * falling / 255.0)
}

pub fn shaded(color: Color) -> Color { mix(color, ink, 0.22) }

pub fn css(color: Color, opacity: F64 = 1.0) -> Text {
  (r, g, b) = channels(color)
  "rgb({r} {g} {b} / {opacity})"
}

expect mix(0x000000, 0xff8040, 0.5) == 0x804020
expect lit_by(0xff8040, 0x80ffff) == 0x808040
expect css(0x102030, opacity: 0.5) == "rgb(16 32 48 / 0.5)"
