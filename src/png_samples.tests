// Builds PNG files for tests, with none of the encoder's code.

import crc

pub fn chunk(kind: Str, contents: [u8]) -> List<u8> {
  body = concat([kind, contents])
  concat([u32(contents.size).be_bytes(), body, crc.crc32(0, body).be_bytes()])
}

// `format` is the header's depth, color type and interlacing, and `chunks` are those after it.
pub fn file(width: Size, height: Size, format: [u8; 3], chunks: [u8]) -> List<u8> {
  [depth, color_type, interlacing] = format
  sides = concat([u32(width).be_bytes(), u32(height).be_bytes()])
  header = chunk("IHDR", sides + [depth, color_type, 0, 0, interlacing])
  concat([[0x89], "PNG\r\n\u{1a}\n", header, chunks, chunk("IEND", [])])
}
