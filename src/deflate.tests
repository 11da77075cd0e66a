import gzip

fn checksum_of(bytes: [u8]) -> Adler {
  var checksum = Adler.of(0, 0, 0)
  for byte in bytes { checksum = checksum.then(Adler.of(1, byte, byte)) }
  checksum
}

fn inflated(take part: Part, expected: [u8]) -> List<u8> {
  stream = concat([opening, part.finish(), ending(checksum_of(expected))])
  gzip.decompress(stream, expected.size, :zlib)
}

test "every length and every range of distances reads back" {
  var part = Part.new(), bytes = List.filled_by(max_distance, i => u8(i * i % 251))
  for byte in bytes { part.add_literal(byte) }
  for length in 3..=2 * max_match + 3 {
    distance = [1, 2, 3, 4][length % 4] * (1 << (length / 4 % 14)) - Int(length % 8 == 7)
    part.add_match(length, distance)
    for _ in 0..length { bytes.push(bytes[bytes.size - distance]) }
  }

  expect inflated(part, bytes) == bytes
}

test "an empty part reads back" { expect inflated(Part.new(), []).is_empty() }

test "codes are complete, and no longer than the limit" {
  counts = List.filled_by(30, symbol => 1 << symbol)
  limit = each(7, 15)
  sizes = code_sizes(counts, limit)
  expect sizes.all(size => 1 <= size <= limit)
  expect sizes.sum(size => 1 << (limit - size)) == 1 << limit
}
