// Colors, and how different two of them look.

import colors

// A color in sRGB.
pub data Rgb { red: u8, green: u8, blue: u8 }

// Oklab is rounded to 200 steps from black to white. A step is about a quarter of the smallest
// difference that people notice, and the ranges let vector code work out an error in 16 bits.
const steps = 200
const max_chroma = 110
pub type Lightness = u8 where it <= steps
pub type Chroma = u8 where it <= max_chroma

// Where gray lies on the two chroma axes, which are shifted so that no sRGB color is negative.
const gray_redness = 50.0
const gray_yellowness = 66.0

// A color in Oklab, where equal distances look about equally different.
pub data Shade { lightness: Lightness, redness: Chroma, yellowness: Chroma }

pub fn Rgb.shade(self) -> Shade {
  (lightness, redness, yellowness) = colors.rgb(@red, @green, @blue).to_oklab()
  Shade {
    lightness: nearest_step(lightness, 0.0),
    redness: nearest_step(redness, gray_redness),
    yellowness: nearest_step(yellowness, gray_yellowness),
  }
}

fn nearest_step(coordinate: F64, origin: F64) -> u8 {
  u8((coordinate * F64(steps) + origin).round().to_int(0, steps) else panic("sRGB fits in a Shade"))
}

// The color error of knitting one shade for another: the square of the distance between them.
pub inline fn error_between(first: Shade, second: Shade) -> u16 {
  claim result
    == squared(Int(first.lightness) - second.lightness)
      + squared(Int(first.redness) - second.redness)
      + squared(Int(first.yellowness) - second.yellowness)

  squared_gap(first.lightness, second.lightness)
    + squared_gap(first.redness, second.redness)
    + squared_gap(first.yellowness, second.yellowness)
}

spec fn squared(number: Int) -> Int { number * number }

inline fn squared_gap(first: u16, second: u16) -> u16 {
  gap = max(first, second) - min(first, second)
  gap * gap
}

// Reads a color that's written as #rrggbb.
pub fn Rgb.parse(text: Str) -> Rgb? {
  digits = try text.strip_prefix("#")
  if digits.size != 6 { return none }
  number = try digits.parse_digits(16)
  Rgb { red: u8.wrap(number >> 16), green: u8.wrap(number >> 8), blue: u8.wrap(number) }
}

pub fn Rgb.hex(self) -> Text { "#{@red.hex(2)}{@green.hex(2)}{@blue.hex(2)}" }
