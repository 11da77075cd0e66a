// Colors, and how different two of them look.

import colors

// A color in sRGB.
pub data Rgb { red: u8, green: u8, blue: u8 }

// Reads a pixel from a line of red, green and blue bytes.
pub inline fn Rgb.at(levels: [u8], x: Int) -> Rgb {
  Rgb { red: levels[3 * x], green: levels[3 * x + 1], blue: levels[3 * x + 2] }
}

pub inline fn Rgb.put(self, edit levels: [u8], x: Int) {
  (levels[3 * x], levels[3 * x + 1], levels[3 * x + 2]) = (@red, @green, @blue)
}

// Oklab is rounded to steps that are finer than people notice, but few enough for vector code to
// work out an error in 16 bits. The two chroma axes count double. Plain Oklab cares too little
// about hue for a choice among few yarns, and would knit an orange in a green of the same
// lightness.
pub const lightness_steps = 140
pub const chroma_steps = 2 * lightness_steps
pub const max_chroma = 150
pub type Lightness = u8 where it <= lightness_steps
pub type Chroma = u8 where it <= max_chroma

// Where gray lies on the two chroma axes, which are shifted so that no sRGB color is negative.
pub const gray_redness = 68
pub const gray_yellowness = 90

// A color in Oklab, where equal distances look about equally different.
pub data Shade { lightness: Lightness, redness: Chroma, yellowness: Chroma }

// Amounts of light from 0 to 1. Unlike sRGB's numbers, these can be averaged.
pub data Light { red: F64 = 0.0, green: F64 = 0.0, blue: F64 = 0.0 }

const light_of_level: List<F64> =
  List.filled_by(256, level => colors.srgb_to_linear(F64(level) / 255.0))

pub fn Rgb.light(self) -> Light {
  Light { red: light_of_level[@red], green: light_of_level[@green], blue: light_of_level[@blue] }
}

pub fn Light.add(edit self, other: Light, share: F64) {
  @red += other.red * share
  @green += other.green * share
  @blue += other.blue * share
}

pub fn Rgb.shade(self) -> Shade { @light().shade() }

pub fn Light.shade(self) -> Shade {
  [lightness, redness, yellowness] = @steps()
  Shade {
    lightness: nearest_step(lightness, 0),
    redness: nearest_step(redness, gray_redness),
    yellowness: nearest_step(yellowness, gray_yellowness),
  }
}

// Whether the shade would be the same if its coordinates were off by this part of a step.
pub fn Light.is_clear_by(self, margin: F64) -> Bool {
  @steps().all(steps => (steps - steps.round()).abs() < 0.5 - margin)
}

// The matrices are those of Oklab's definition, which goes by way of the eye's three kinds of cone.
fn Light.steps(self) -> [F64; 3] {
  long = (0.4122214708 * @red + 0.5363325363 * @green + 0.0514459929 * @blue).cbrt()
  medium = (0.2119034982 * @red + 0.6806995451 * @green + 0.1073969566 * @blue).cbrt()
  short = (0.0883024619 * @red + 0.2817188376 * @green + 0.6299787005 * @blue).cbrt()
  lightness = 0.2104542553 * long + 0.7936177850 * medium - 0.0040720468 * short
  redness = 1.9779984951 * long - 2.4285922050 * medium + 0.4505937099 * short
  yellowness = 0.0259040371 * long + 0.7827717662 * medium - 0.8086757660 * short
  [lightness * F64(lightness_steps), redness * F64(chroma_steps), yellowness * F64(chroma_steps)]
}

fn nearest_step(steps: F64, origin: Int) -> u8 {
  u8(origin + (steps.round().to_int() else panic("light is finite")))
}

// The color error of knitting one shade for another: the square of the distance between them.
pub inline fn error_between(first: Shade, second: Shade) -> u16 {
  claim result
    == squared(Int(first.lightness) - second.lightness)
      + squared(Int(first.redness) - second.redness)
      + squared(Int(first.yellowness) - second.yellowness)

  // The claim shows that these sums don't wrap, so the vector loops needn't test for that.
  squared_gap(first.lightness, second.lightness)
    +% squared_gap(first.redness, second.redness)
    +% squared_gap(first.yellowness, second.yellowness)
}

spec fn squared(number: Int) -> Int { number * number }

// A negative gap wraps around, but its square is the same in 16 bits, so its sign needs no test.
inline fn squared_gap(first: u16, second: u16) -> u16 {
  claim if first < 256 and second < 256 { result == squared(Int(first) - second) }

  gap = first -% second
  gap *% gap
}

// Reads a color that's written as #rrggbb.
pub fn Rgb.parse(text: Str) -> Rgb? {
  digits = try text.strip_prefix("#")
  if digits.size != 6 { return none }
  number = try digits.parse_digits(16)
  Rgb { red: u8.wrap(number >> 16), green: u8.wrap(number >> 8), blue: u8.wrap(number) }
}

pub fn Rgb.hex(self) -> Text { "#{@red.hex(2)}{@green.hex(2)}{@blue.hex(2)}" }
