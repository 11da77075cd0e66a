// Writes parts of a zlib stream (RFC 1950 and 1951) for a caller that finds its own matches. Parts
// are independent, so each can be made on its own core.

pub const max_match = 258
pub const max_distance = 32_768

pub type Distance = Int where 1 <= it <= max_distance

const end_of_block = 256

// A literal has this in place of a distance's symbol, and it's written with no bits.
const no_distance = 31

// Each symbol is followed by some extra bits, which pick one number from its range.
data Token {
  symbol: u16,
  length_extra: u8 = 0,
  distance: u8 = no_distance,
  distance_extra: u16 = 0,
}

// `bytes` is what the literals and matches so far stand for.
pub type Part { tokens: List<Token> = [], pub readonly bytes: ProofOnly<List<u8>> = proof_only([]) }

pub fn Part.new() -> Part {
  claim result.bytes.is_empty()

  Part {}
}

pub inline fn Part.add_literal(edit self, byte: u8) {
  claim @bytes == old @bytes + [byte]

  @tokens.push(Token { symbol: byte })
  @bytes = proof_only(@bytes + [byte])
}

// What an inflater makes of a match.
pub spec fn with_match(bytes: [u8], length: Int, distance: Int) -> List<u8> {
  if length <= 0 { return bytes }
  before = with_match(bytes, length - 1, distance)
  before + [before.get(before.size - distance) else 0]
}

pub spec fn is_match(bytes: [u8], start: Int, end: Int, distance: Int) -> Bool {
  1 <= distance <= start <= end <= bytes.size
    and every at in start..end { bytes[at] == bytes[at - distance] }
}

pub proof fn a_match_adds_its_bytes(bytes: [u8], start: Int, length: Int, distance: Int) {
  require is_match(bytes, start, start + length, distance)
  claim with_match(bytes[..start], length, distance) == bytes[..start + length]

  if length > 0 { a_match_adds_its_bytes(bytes, start, length - 1, distance) }
}

// Repeats `length` bytes from earlier in this part.
pub inline fn Part.add_match(edit self, length: Size, distance: Distance) {
  require length >= 3
  proved require distance <= @bytes.size
  claim @bytes == with_match(old @bytes, length, distance)

  @bytes = proof_only(with_match(@bytes, length, distance))
  offset = u32(distance - 1)
  extra_bits = max(offset.bit_width() - 2, 0)
  symbol = u8(2 * extra_bits + (offset >> extra_bits))
  extra = u16(offset & ((u32(1) << extra_bits) - 1))
  var left = length
  while left > 0 {
    // The last match needs at least 3 bytes.
    taken = if left <= max_match { left } else { min(left - 3, max_match) }
    @tokens.push(Token { ..length_tokens[taken], distance: symbol, distance_extra: extra })
    left -= taken
  }
}

const length_tokens: List<Token> = List.filled_by(max_match + 1, length => {
  offset = max(length - 3, 0)
  extra_bits = max(offset.bit_width() - 3, 0)
  if length == max_match { return Token { symbol: 285 } }
  Token {
    symbol: u16(257 + 4 * extra_bits + (offset >> extra_bits)),
    length_extra: u8(offset % (1 << extra_bits)),
  }
})

fn length_extra_bits(symbol: Int) -> Int {
  if 265 <= symbol < 285 { (symbol - 261) / 4 } else { 0 }
}

fn distance_extra_bits(symbol: Int) -> Int {
  if symbol < 30 { max(symbol / 2 - 1, 0) } else { 0 }
}

// Returns one block with its own codes, and then an empty one, which ends on a whole byte.
pub fn Part.finish(take self) -> List<u8> {
  @tokens.push(Token { symbol: end_of_block })
  var symbol_counts = [0; 286], distance_counts = [0; 32]
  for token in @tokens {
    symbol_counts[token.symbol] += 1
    distance_counts[token.distance] += 1
  }

  symbol_sizes = code_sizes(symbol_counts, 15)
  distance_sizes = code_sizes(distance_counts[..30], 15)
  symbols = codes_of(symbol_sizes, length_extra_bits)
  distances = codes_of(distance_sizes + [0, 0], distance_extra_bits)
  var bits = 0
  for symbol, code in symbols { bits += symbol_counts[symbol] * code.whole_size }
  for symbol, code in distances { bits += distance_counts[symbol] * code.whole_size }

  var out = Bits { bytes: List.filled(max_header_size + bits / 8 + 16, u8(0)) }
  out.put_header(symbol_sizes + distance_sizes)
  for token in @tokens {
    (first, second) = (symbols[token.symbol], distances[token.distance])
    length = first.with_extra(token.length_extra)
    distance = second.with_extra(token.distance_extra)
    out.put(length | (distance <<% first.whole_size), first.whole_size + second.whole_size)
  }

  out.put(0, 3)
  out.put(0, (8 - out.count) % 8)
  out.put(0xffff_0000, 32)
  out.bytes.truncate(out.at)
  out.bytes
}

// The first bytes of a stream, and those that follow its last part.
pub const opening: [u8] = [0x78, 0x01]

pub fn ending(checksum: Adler) -> List<u8> {
  low = (checksum.sum + 1) % modulus
  high = (checksum.weighted_sum + checksum.size) % modulus
  concat([[0x03, 0x00], u16(high).be_bytes(), u16(low).be_bytes()])
}

// ## Checksums

const modulus = 65_521

// Some bytes' count and sum, and their sum when each is multiplied by its place from the end.
pub type Adler { size: Int = 0, sum: Int = 0, weighted_sum: Int = 0 }

pub fn Adler.of(size: Int, sum: Int, weighted_sum: Int) -> Adler {
  Adler { size: size % modulus, sum: sum % modulus, weighted_sum: weighted_sum % modulus }
}

pub fn Adler.then(self, next: Adler) -> Adler {
  Adler.of(@size + next.size, @sum + next.sum, @weighted_sum + @sum * next.size + next.weighted_sum)
}

// ## Huffman codes

type CodeSize = u8 where it <= 28

// `whole_size` includes the symbol's extra bits.
data Code { bits: u16, size: CodeSize, whole_size: CodeSize }

inline fn Code.with_extra(self, extra: u16) -> u64 { u64(@bits) | (u64(extra) << @size) }

// Returns how many bits each symbol's code has, or 0 if it has none.
fn code_sizes(counts: [Int], max_size: Int) -> List<u8> {
  // A code has to have two symbols, even if they aren't used.
  var used = List<Size>()
  for symbol, count in counts {
    if count > 0 or symbol < 2 { used.push(symbol) }
  }

  used.sort_by(symbol => counts[symbol])
  var weights = used.map(symbol => max(counts[symbol], 1))
  loop {
    depths = tree_depths(weights)
    if depths.all(depth => depth <= max_size) {
      var sizes = List.filled(counts.size, u8(0))
      for at, symbol in used { sizes[symbol] = u8(depths[at]) }
      return sizes
    }

    // Weights that are more alike make a shallower tree.
    for edit weight in weights { weight = weight.ceil_div(2) }
  }
}

// Keeps joining the two lightest trees. The leaves are in order of weight, and so are the joins.
fn tree_depths(leaves: [Int]) -> List<Int> {
  require leaves.size >= 2

  count = 2 * leaves.size - 1
  var weights = copy leaves, parents = List.filled(count, 0), leaf = 0, joined = leaves.size
  for node in leaves.size..count {
    var weight = 0
    for _ in 0..2 {
      is_leaf = leaf < leaves.size and (joined == node or weights[leaf] <= weights[joined])
      child = if is_leaf { leaf } else { joined }
      if is_leaf { leaf += 1 } else { joined += 1 }
      parents[child] = node
      weight += weights[child]
    }

    weights.push(weight)
  }

  var depths = List.filled(count, 0)
  for node in reverse 0..count - 1 { depths[node] = depths[parents[node]] + 1 }
  depths.truncate(leaves.size)
  depths
}

// Codes count up, the shortest first, and are written from their highest bit.
fn codes_of(sizes: [u8], extra_bits: fn(Int) -> Int) -> List<Code> {
  var next = [0; 16]
  for size in 2..16 {
    next[size] = 2 * (next[size - 1] + sizes.count(it => it == size - 1))
  }

  var codes = List<Code>()
  for symbol, size in sizes {
    bits = if size == 0 { 0 } else { u16(next[size]).reverse_bits() >> (16 - size) }
    codes.push(Code { bits, size, whole_size: u8(size + extra_bits(symbol)) })
    next[size] += 1
  }

  codes
}

// ## Writing bits

const max_header_size = 300

// `pending` has the `count` bits that don't yet fill the byte at `at`.
type Bits { bytes: List<u8>, at: Size = 0, pending: u64 = 0, count: Int where 0 <= it < 8 = 0 }

inline fn Bits.put(edit self, bits: u64, count: Int) {
  require 0 <= count <= 56

  all = @pending | (bits <<% @count)
  total = @count + count
  @bytes.store_le64(@at, all)
  (@at, @pending, @count) = (@at + total / 8, all >> (total / 8 * 8), total % 8)
}

// A block starts with the sizes of its 286 and 30 codes, which have a code of their own.
fn Bits.put_header(edit self, sizes: [u8]) {
  var counts = [0; 19]
  for size in sizes { counts[size] += 1 }
  codes = codes_of(code_sizes(counts, 7), _ => 0)

  @put(0b100, 3)
  @put(286 - 257, 5)
  @put(30 - 1, 5)
  @put(19 - 4, 4)
  for symbol in [16, 17, 18, 0, 8, 7, 9, 6, 10, 5, 11, 4, 12, 3, 13, 2, 14, 1, 15] {
    @put(codes[symbol].size, 3)
  }

  for size in sizes { @put(codes[size].bits, codes[size].size) }
}
