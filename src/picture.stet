// A number of pixels. The limit is PNG's.
pub type Side = Int where 1 <= it < 1 << 31

// The pixels are in lines, from the top down, and each has a byte for red, green and blue.
pub data Picture { width: Side, height: Side, levels: List<u8> }
  where levels.size == 3 * width * height

pub fn Picture.line(self, y: Int) -> [u8] { @levels.chunk(y, 3 * @width) }
