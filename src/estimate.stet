// Estimates shades in single precision, many at a time, and says which of them might have been
// rounded to the wrong step. The others are certain to be what `Light.shade` gives.

import masks
import ./color { Rgb, chroma_steps, gray_redness, gray_yellowness, lightness_steps, max_chroma }
import ./strip { Block, lanes }

// The most that one rounding can change a single-precision number by, as a share of it.
const rounding = 1.0 / 16_777_216.0

// These bounds are in roundings, and the tests check them.
const curve_error = 18
const root_error = 3

// ## From sRGB to light
// Wide vectors can look up 16 numbers in one instruction, but not 256. So sRGB's curve is cut into
// 16 pieces, each with its own polynomial. The first is its straight part, up to level 10.

const degree = 4

// The coefficients of each power, for each piece.
const curve: [[F32; 16]; degree + 1] = fitted_curve()

// With narrower vectors, it's quicker to look up each level by itself.
const curve_table: [F32; 256] = tabulated_curve()

fn tabulated_curve() -> [F32; 256] {
  var table = [F32(0); 256]
  for level in 0..256 { table[level] = curve_at(u8(level)) }
  table
}

pub inline fn light_of(level: u8) -> F32 {
  claim identical(result, curve_at(level))
  claim never panics
  claim terminates

  if has_avx512() { curve_at(level) } else { curve_table[level] }
}

inline fn curve_at(level: u8) -> F32 {
  piece = Int(min((u32(level) + 5) >> 4, 15))
  x = F32(i32(level))
  curve[4][piece]
    .mul_add(x, curve[3][piece])
    .mul_add(x, curve[2][piece])
    .mul_add(x, curve[1][piece])
    .mul_add(x, curve[0][piece])
}

fn fitted_curve() -> [[F32; 16]; degree + 1] {
  var fitted = [[F32(0); 16]; degree + 1]
  fitted[1][0] = F32(exact_light(1))
  for piece in 1..16 {
    offsets = if piece < 15 { [0, 3, 7, 12, 15] } else { [0, 4, 10, 16, 20] }
    levels = offsets.map(offset => 16 * piece - 5 + offset)
    for power, coefficient in polynomial_through(levels) { fitted[power][piece] = F32(coefficient) }
  }

  fitted
}

// This is Lagrange's formula, multiplied out.
fn polynomial_through(levels: [Int]) -> [F64; degree + 1] {
  var sum = [0.0; degree + 1]
  for level in levels {
    var term = [0.0; degree + 1]
    term[0] = exact_light(level)
    for other in levels.filter(it => it != level) {
      for power in reverse 0..=degree {
        lower = if power > 0 { term[power - 1] } else { 0.0 }
        term[power] = (lower - F64(other) * term[power]) / F64(level - other)
      }
    }

    for power in 0..=degree { sum[power] += term[power] }
  }

  sum
}

fn exact_light(level: Int) -> F64 { Rgb { red: u8(level), green: 0, blue: 0 }.light().red }

// ## From light to shades

// Red, green and blue light, and a fourth number that fills out the vector and is ignored.
pub type Lights = [F32; 4]

// Returns how far off a stitch's light can be, as a share of it. It's a sum down some lines, and
// then across some columns. Every term is positive, so shares of error at most add up: the curve's,
// and one rounding for each term and for each of two weights.
pub fn light_error(lines: Size, columns: Size) -> F64 {
  F64(curve_error + lines + columns + 2) * rounding
}

// The same for a cone's response, by the time that it's added into a coordinate. The first matrix
// adds four roundings. The cube root divides the error by three and adds its own, and the second
// matrix adds four more.
pub fn uncertainty(lines: Size, columns: Size) -> F32 {
  before_root = light_error(lines, columns) + 4.0 * rounding
  F32(1.01 * (before_root / 3.0 + F64(root_error + 4) * rounding))
}

// Returns the shades, and a bit for each one that's in doubt.
pub inline fn shades_of(lights: [Lights], uncertainty: F32) -> (Block, u32) {
  require lights.size == lanes

  var steps = [[u32(0); lanes]; 3], margins = [F32(0); lanes]
  for k in 0..lanes {
    (red, green, blue) = (lights[k][0], lights[k][1], lights[k][2])
    long = cube_root(dot(0.4122214708, red, 0.5363325363, green, 0.0514459929, blue))
    medium = cube_root(dot(0.2119034982, red, 0.6806995451, green, 0.1073969566, blue))
    short = cube_root(dot(0.0883024619, red, 0.2817188376, green, 0.6299787005, blue))
    error = uncertainty * larger(larger(long, medium), short)
    (lightness, first) = step_of(lightness_row, long, medium, short, error)
    (redness, second) = step_of(redness_row, long, medium, short, error)
    (yellowness, third) = step_of(yellowness_row, long, medium, short, error)
    steps[0][k] = lightness
    steps[1][k] = redness +% gray_redness
    steps[2][k] = yellowness +% gray_yellowness
    margins[k] = larger(larger(first, second), third)
  }

  // No sRGB color is outside a shade's range. Other light is left for `Light.shade` to refuse.
  var block = Block {}
  for k in 0..lanes {
    (lightness, redness, yellowness) = (steps[0][k], steps[1][k], steps[2][k])
    fits = lightness <= lightness_steps and max(redness, yellowness) <= max_chroma
    block.lightness[k] = if lightness <= lightness_steps { u8(lightness) } else { 0 }
    block.redness[k] = if redness <= max_chroma { u8(redness) } else { 0 }
    block.yellowness[k] = if yellowness <= max_chroma { u8(yellowness) } else { 0 }
    margins[k] = if fits { margins[k] } else { 1.0 }
  }

  (block, masks.bitmask_x32(k => margins[k] > 0.499_99))
}

// A row of Oklab's second matrix, in steps, and the sum of its sizes.
data Axis { long: F32, medium: F32, short: F32, reach: F32 }

const lightness_row = axis(lightness_steps, 0.2104542553, 0.7936177850, -0.0040720468)
const redness_row = axis(chroma_steps, 1.9779984951, -2.4285922050, 0.4505937099)
const yellowness_row = axis(chroma_steps, 0.0259040371, 0.7827717662, -0.8086757660)

fn axis(steps: Int, long: F64, medium: F64, short: F64) -> Axis {
  Axis {
    long: F32(F64(steps) * long),
    medium: F32(F64(steps) * medium),
    short: F32(F64(steps) * short),
    reach: F32(F64(steps) * (long.abs() + medium.abs() + short.abs())),
  }
}

// Returns the nearest step, which wraps around if it's negative, and how far from it the true
// coordinate might be.
inline fn step_of(axis: Axis, long: F32, medium: F32, short: F32, error: F32) -> (u32, F32) {
  coordinate = dot(axis.long, long, axis.medium, medium, axis.short, short)
  shifted = coordinate + whole_numbers
  distance = (coordinate - (shifted - whole_numbers)).abs()
  (shifted.bits() -% whole_numbers.bits(), error.mul_add(axis.reach, distance))
}

// Floats near this one are whole numbers, which are in their low bits. So adding it rounds.
const whole_numbers: F32 = 12_582_912.0

inline fn dot(a: F32, x: F32, b: F32, y: F32, c: F32, z: F32) -> F32 {
  a.mul_add(x, b.mul_add(y, c * z))
}

inline fn larger(first: F32, second: F32) -> F32 {
  if first > second { first } else { second }
}

// Guesses one over the root by dividing the exponent by -3, and then takes two steps of a series.
inline fn cube_root(x: F32) -> F32 {
  third = (x.bits() >> 16) * 21_845
  guess = F32.from_bits(0x54a2_fa8c -% third)
  miss = (-(x * guess * guess)).mul_add(guess, 1.0)
  inverse = (guess * miss).mul_add(miss.mul_add(2.0 / 9.0, 1.0 / 3.0), guess)

  root = x * inverse * inverse
  rest = (-root).mul_add(inverse, 1.0)
  (root * rest).mul_add(rest.mul_add(5.0 / 9.0, 2.0 / 3.0), root)
}
