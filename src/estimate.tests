import random
import ./samples { random_color }

fn roundings_off(estimate: F32, exact: F64) -> F64 {
  (F64(estimate) / exact - 1.0).abs() / rounding
}

test "the curve is within its bound at every level" {
  expect light_of(0) == 0.0
  for level in 1..=255 {
    expect roundings_off(light_of(u8(level)), exact_light(level)) <= F64(curve_error)
  }
}

// The guess repeats every three octaves, apart from a drift that's largest for the dimmest light.
test "the cube root is within its bound" {
  expect cube_root(0.0) == 0.0
  octave = each(-80, -3, -2)
  for step in 0..20_000 {
    x = F32((F64(octave) + 3.0 * F64(step) / 20_000.0).exp2())
    expect roundings_off(cube_root(x), F64(x).cbrt()) <= F64(root_error)
  }
}

test "a shade that isn't in doubt is exact, and few are in doubt" {
  var rng = random.new(1), doubts = 0
  for _ in 0..1000 {
    colors = List.filled_by(lanes, _ => random_color(edit rng))
    var lights = [[F32(0); 4]; lanes]
    for k, color in colors {
      lights[k] = [light_of(color.red), light_of(color.green), light_of(color.blue), 0.0]
    }

    (block, doubtful) = shades_of(lights, uncertainty(1, 1))
    doubts += doubtful.count_ones()
    for k, color in colors {
      expect ((doubtful >> k) & 1) == 1 or block.at(k) == color.shade()
    }
  }

  expect 0 < doubts < 160
}

test "light that no shade can stand for is in doubt" {
  var lights = [[F32(0); 4]; lanes]
  lights[3] = [2.0, 2.0, 2.0, 0.0]
  lights[20] = [0.0, 0.0, 3.0, 0.0]
  expect shades_of(lights, uncertainty(1, 1)).1 == (1 << 3) | (1 << 20)
}
