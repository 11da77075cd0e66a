import random
import ./color { Light }
import ./samples { random_color }

fn roundings_off(estimate: F32, exact: F64) -> F64 {
  (F64(estimate) / exact - 1.0).abs() / rounding
}

test "the curve is within its bound at every level" {
  expect light_of(0) == 0.0
  for level in 1..=255 {
    expect roundings_off(light_of(u8(level)), exact_light(level)) <= F64(curve_error)
  }
}

// The guess repeats every three octaves, apart from a drift that's largest for the dimmest light.
test "the cube root is within its bound" {
  expect cube_root(0.0) == 0.0
  octave = each(-80, -3, -2)
  for step in 0..20_000 {
    x = F32((F64(octave) + 3.0 * F64(step) / 20_000.0).exp2())
    expect roundings_off(cube_root(x), F64(x).cbrt()) <= F64(root_error)
  }
}

// A guess depends only on a number's top 16 bits, and is furthest off at the ends of their range.
test "so is the root from every guess, down to one dim pixel in the largest stitch" {
  for top in F32(1e-25).bits() >> 16..=F32(2).bits() >> 16 {
    for rest in 0..=0xffff by 0x1111 {
      x = F32.from_bits((u32(top) << 16) | u32(rest))
      expect roundings_off(cube_root(x), F64(x).cbrt()) <= F64(root_error)
    }
  }
}

fn mixed(first: Light, second: Light) -> Light {
  var light = Light {}
  light.add(first, 0.5)
  light.add(second, 0.5)
  light
}

// Closes in on the edge of a shade, so the last of these are as hard to round as light can be.
fn lights_near_an_edge(edit rng: random.Rng) -> List<Light> {
  var inside = random_color(edit rng).light(), outside = random_color(edit rng).light()
  shade = inside.shade()
  List.filled_by(lanes, _ => {
    middle = mixed(inside, outside)
    if middle.shade() == shade { inside = middle } else { outside = middle }
    inside
  })
}

test "light that's as far off as its bound allows gets the right shade, or is in doubt" {
  (lines, columns) = each((1, 2), (60, 80), (4000, 3000))
  error = light_error(lines, columns) - rounding  // Making it an F32 rounds it once more.
  var rng = random.new(1)
  for _ in 0..150 {
    exact = lights_near_an_edge(edit rng)
    for signs in 0..8 {
      off = List.filled_by(3, k => if ((signs >> k) & 1) == 1 { 1.0 + error } else { 1.0 - error })
      lights =
        exact.map(it => [F32(it.red * off[0]), F32(it.green * off[1]), F32(it.blue * off[2]), 0.0])
      (block, doubtful) = shades_of(lights, uncertainty(lines, columns))
      for k, light in exact {
        expect ((doubtful >> k) & 1) == 1 or block.at(k) == light.shade()
      }
    }
  }
}

test "a shade that isn't in doubt is exact, and few are in doubt" {
  var rng = random.new(1), doubts = 0
  for _ in 0..1000 {
    colors = List.filled_by(lanes, _ => random_color(edit rng))
    var lights = [[F32(0); 4]; lanes]
    for k, color in colors {
      lights[k] = [light_of(color.red), light_of(color.green), light_of(color.blue), 0.0]
    }

    (block, doubtful) = shades_of(lights, uncertainty(1, 1))
    doubts += doubtful.count_ones()
    for k, color in colors {
      expect ((doubtful >> k) & 1) == 1 or block.at(k) == color.shade()
    }
  }

  expect 0 < doubts < 160
}

test "light that no shade can stand for is in doubt" {
  var lights = [[F32(0); 4]; lanes]
  lights[3] = [2.0, 2.0, 2.0, 0.0]
  lights[20] = [0.0, 0.0, 3.0, 0.0]
  expect shades_of(lights, uncertainty(1, 1)).1 == (1 << 3) | (1 << 20)
}
