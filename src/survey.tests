import gzip
import random
import ./png_samples { chunk, file }
import ./machine { set_of }
import ./samples { chart_of, four_yarns, job_for, random_kept, random_stock }

type Stored { bytes: List<u8> }

Stored is Source {
  fn size(self) -> Size { @bytes.size }

  fn read(self, at: Size, size: Size) -> List<u8> fails Unusual {
    @bytes.slice(at, at + size) else fail Unusual {}
  }
}

fn random_file(edit rng: random.Rng) -> List<u8> {
  (depth, color_type, bits) =
    [(8, 2, 24), (8, 2, 24), (8, 6, 32), (8, 3, 8), (2, 0, 2), (16, 4, 32)][rng.below(6)]
  (width, height) = (1 + rng.below(50), 1 + rng.below(70))
  var lines = List<u8>()
  for _ in 0..height {
    lines.push(u8(rng.below(5)))
    for _ in 0..(width * bits).ceil_div(8) {
      lines.push(u8(Int(rng.below(9) == 0) * rng.below(256)))
    }
  }

  var chunks = chunk("PLTE", List.filled_by(768, i => u8.wrap(i * i))) + chunk("tEXt", "before")
  if rng.below(3) == 0 { chunks += chunk("tRNS", [0, 0, 0, 0, 0, 0]) }
  compressed = gzip.compress(lines, :zlib)
  for part in compressed.chunks(1 + rng.below(300)) { chunks += chunk("IDAT", part) }
  file(
    width,
    height,
    [u8(depth), u8(color_type), 0],
    chunks + chunk("IDAT", []) + chunk("tEXt", "after"),
  )
}

test "every row is offered the whole picture's set, after those of its bands" {
  survey = Survey.of(chart_of("R R R R W W W W W"), job_for(1, four_yarns(), 1))
  expect survey.whole_set == set_of([1])
  for row in 0..9 { expect survey.sets_for(row).has(set_of([1])) }
  expect survey.sets_for(0) == [set_of([2]), set_of([1])]
}

fn read_whole(bytes: [u8], job: Job) -> Survey {
  picture = png.decode(bytes)
  rows = rows_for(picture.width, picture.height, job.setup.width, job.setup.stitch)
  Survey.of(Chart.of(picture, job.setup.width, rows), job)
}

test "streaming gives what reading the whole file does, at any pace" (seed: u64) {
  var rng = random.new(seed)
  bytes = random_file(edit rng)
  stock = random_stock(edit rng, 5)
  kept = random_kept(edit rng, stock.size, 2)
  job = job_for(1 + rng.below(12), stock, 2, kept)
  pace = Pace { piece: 12 + rng.below(500), group: 1 + rng.below(500), step: 1 + rng.below(5000) }
  expect Survey.of_png(Stored { bytes }, job, pace) == read_whole(bytes, job)
}

fn streams(bytes: [u8]) -> Bool {
  stock = four_yarns()
  job = job_for(2, stock, 2)
  _ = Survey.of_png(Stored { bytes }, job, Pace { piece: each(12, 1000) }) catch _ { return false }

  true
}

fn two_grays(pixels: [u8], after: [u8] = []) -> List<u8> {
  file(1, 2, [8, 0, 0], chunk("IDAT", pixels) + after)
}

test "streaming leaves a damaged or unusual file to the plain reader" {
  good = gzip.compress([0, 7, 2, 7], :zlib)
  expect streams(two_grays(good))
  expect not streams(
    each(
      two_grays(good, chunk("tRNS", [0, 7])),
      two_grays(good, chunk("NEWS", [])),
      two_grays(good[..5], chunk("tEXt", []) + chunk("IDAT", good[5..])),
      two_grays(good[..good.size - 1]),
      two_grays(good[..good.size - 1] + [~good[good.size - 1]]),
      two_grays(good + [0]),
      two_grays(good + good),
      two_grays(gzip.compress([0, 7, 2], :zlib)),
      two_grays(gzip.compress([0, 7, 2, 7, 0], :zlib)),
      two_grays(gzip.compress([0, 7, 5, 7], :zlib)),
      file(1, 1, [8, 0, 0], []),
      file(0x7fff_ffff, 0x7fff_ffff, [16, 6, 0], chunk("IDAT", good)),
      file(1 << 18, 1 << 30, [16, 6, 0], chunk("IDAT", good)),
    )
  )
}

test "streaming notices a cut or a changed byte anywhere" {
  var bytes = two_grays(gzip.compress([0, 7, 2, 7], :zlib))
  at = each(0..bytes.size)
  expect not streams(bytes[..at])
  bytes[at] ^= 1
  expect not streams(bytes)
}

// Changed bytes seldom get past a checksum, so this damages a file before it's put together.
test "a file with good checksums streams only if it reads whole, and to the same survey" (
  seed: u64,
) {
  var rng = random.new(seed)
  (color_type, channels) = [(0, 1), (2, 3), (3, 1), (4, 2), (6, 4)][rng.below(5)]
  depth = [1, 2, 4, 8, 8, 8, 16][rng.below(7)]
  (width, height) = (1 + rng.below([9, 300][rng.below(2)]), 1 + rng.below(40))
  line_size = 1 + (width * channels * depth).ceil_div(8)
  size = height * line_size + [0, 0, 0, 0, 1, -1, line_size, -line_size][rng.below(8)]
  (filters, levels) = ([1, 5, 5, 6][rng.below(4)], 1 + rng.below(256))
  lines =
    List.filled_by(size, i => u8(rng.below(if i % line_size == 0 { filters } else { levels })))
  chunks = chunk("PLTE", List.filled_by(3 * rng.below(400), i => u8.wrap(i)))
    + chunk("tRNS", List.filled(rng.below(8), u8(0)))
    + chunk("IDAT", gzip.compress(lines, :zlib))
  bytes = file(width, height, [u8(depth), u8(color_type), 0], chunks)

  stock = four_yarns()
  job = job_for(1 + rng.below(12), stock, 2)
  pace = Pace { piece: 12 + rng.below(500), group: 1 + rng.below(500), step: 1 + rng.below(5000) }
  streamed: Survey? = Survey.of_png(Stored { bytes }, job, pace) catch _ { none }
  whole: Survey? = read_whole(bytes, job) catch _ { none }
  expect streamed == whole
}
