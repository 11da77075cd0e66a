import ./color { Rgb }

// A number of pixels. The limit is PNG's.
pub type Side = Int where 1 <= it < 1 << 31

// The pixels are in lines, from the top down.
pub data Picture { width: Side, height: Side, pixels: List<Rgb> }
  where pixels.size == width * height

pub fn Picture.line(self, y: Int) -> [Rgb] { @pixels[y * @width..(y + 1) * @width] }
