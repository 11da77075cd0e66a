import random
import ./samples { random_picture }

fn plain_guess(filter: u8, left: u8, above: u8, corner: u8) -> u8 {
  estimate = Int(left) + above - corner
  nearest = [left, above, corner].min_by(it => (estimate - it).abs()) else never
  [0, left, above, u8((Int(left) + above) / 2), nearest][filter]
}

test "Paeth's guess needs only 8 bits" {
  levels: [u8] = [0, 1, 2, 3, 4, 63, 64, 85, 126, 127, 128, 129, 170, 191, 252, 253, 254, 255]
  for left in levels {
    for above in levels {
      for corner in levels {
        expect paeth_guess(left, above, corner) == plain_guess(4, left, above, corner)
      }
    }
  }
}

test "unfiltering undoes filtering" (seed: u64) {
  var rng = random.new(seed)
  stride = [1, 2, 3, 3, 3, 4, 4, 6, 8][rng.below(9)]
  (width, height) = (1 + rng.below(120), 2 + rng.below(40))
  picture = random_picture(edit rng, width, height)
  pixels = List.filled_by(height, y => {
    List.filled_by(width * stride, i => picture.line(y)[i / stride * 3 + i % stride % 3])
  })

  var lines = List<u8>(), expected = List<u8>()
  for y in 1..height {
    filter = u8(rng.below(5))
    expected.extend([filter] + pixels[y])
    lines.push(filter)
    for i, byte in pixels[y] {
      left = pixels[y].get(i - stride) else 0
      corner = pixels[y - 1].get(i - stride) else 0
      lines.push(byte -% plain_guess(filter, left, pixels[y - 1][i], corner))
    }
  }

  unfilter(edit lines, pixels[0], stride)
  expect lines == expected
}
