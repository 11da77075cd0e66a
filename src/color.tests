fn shade_of(text: Str) -> Shade { (Rgb.parse(text) else panic("not a color")).shade() }

test "shades match Oklab's published values" {
  expect shade_of("#000000") == Shade { lightness: 0, redness: 68, yellowness: 90 }
  expect shade_of("#ffffff") == Shade { lightness: 140, redness: 68, yellowness: 90 }

  // Red is (0.628, 0.225, 0.126), and blue is (0.452, -0.032, -0.312).
  expect shade_of("#ff0000") == Shade { lightness: 88, redness: 131, yellowness: 125 }
  expect shade_of("#0000FF") == Shade { lightness: 63, redness: 59, yellowness: 3 }
}

test "black for white is 19,600 points" {
  expect error_between(shade_of("#000000"), shade_of("#ffffff")) == 19_600
}

test "the most vivid colors fit in a shade" {
  gray = shade_of("#808080")
  for red in 0..=255 by 15 {
    for green in 0..=255 by 15 {
      for blue in 0..=255 by 15 {
        color = Rgb { red: u8(red), green: u8(green), blue: u8(blue) }
        expect error_between(color.shade(), gray) < 19_600
      }
    }
  }
}

test "a color reads back from its text" (color: Rgb) { expect Rgb.parse(color.hex()) == color }

test "other text isn't a color" {
  expect Rgb.parse(each("", "ff0000", "#f00", "#ff00000", "#gg0000", "#+f0000")) is none
}
