// Reads a PNG that the page has saved, so that a test can look at it. It handles what a canvas
// writes: eight bits for each channel, and no interlacing.
import test_tabs { TestColor }

pub type Picture { width: Int, channels: Int, bytes: List<u8> }

// Reads just this many rows from the top, which is quicker than reading them all.
pub fn Picture.new(file: [u8], rows: Int) -> Picture {
  var packed = List<u8>(), at = 8
  while file.be32(at) is some(size) {
    if file[at + 4..].starts_with("IDAT") { packed.extend(file[at + 8..at + 8 + size]) }
    at += 12 + size
  }

  if file[24] != 8 or file[25] is not 2 | 6 or file[28] != 0 { panic("not a canvas's kind of PNG") }
  width = Int(file.be32(16) else panic("no header"))
  channels = if file[25] == 6 { 4 } else { 3 }
  stride = 1 + width * channels
  var bytes = inflate(packed[2..], rows * stride)
  for y in 0..rows { unfilter(edit bytes, y * stride, stride, channels) }
  Picture { width, channels, bytes }
}

pub fn Picture.color_at(self, x: Int, y: Int) -> TestColor {
  at = y * (1 + @width * @channels) + 1 + x * @channels
  TestColor { r: @bytes[at], g: @bytes[at + 1], b: @bytes[at + 2], a: 255 }
}

// A row's first byte says how each of the others was predicted from its neighbors.
fn unfilter(edit bytes: List<u8>, start: Int, stride: Int, channels: Int) {
  filter = bytes[start]
  for at in start + 1..start + stride {
    has_left = at > start + channels
    left: Int = if has_left { bytes[at - channels] } else { 0 }
    up: Int = if start > 0 { bytes[at - stride] } else { 0 }
    corner: Int = if has_left and start > 0 { bytes[at - stride - channels] } else { 0 }
    guess = match filter {
      0 => 0
      1 => left
      2 => up
      3 => (left + up) / 2
      else => nearest(left + up - corner, left, up, corner)
    }

    bytes[at] = bytes[at] +% u8(guess)
  }
}

fn nearest(goal: Int, a: Int, b: Int, c: Int) -> Int {
  (to_a, to_b, to_c) = ((goal - a).abs(), (goal - b).abs(), (goal - c).abs())
  if to_a <= to_b and to_a <= to_c { a } else if to_b <= to_c { b } else { c }
}

type Bits { bytes: [u8], at: Int = 0 }

fn Bits.next(edit self, count: Int) -> Int {
  var value = 0
  for place in 0..count {
    value += ((Int(@bytes[@at / 8]) >> (@at % 8)) & 1) << place
    @at += 1
  }

  value
}

// A Huffman code: how many symbols have each length, and the symbols in the order of their codes.
data Code { counts: List<Int>, symbols: List<Int> }

fn code_of(lengths: [Int]) -> Code {
  Code {
    counts: List.filled_by(16, length => lengths.count(other => other == length)),
    symbols: List
      .filled_by(lengths.size, i => i)
      .filter(i => lengths[i] > 0)
      .sorted_by(i => lengths[i]),
  }
}

fn Bits.symbol(edit self, code: Code) -> Int {
  var offset = 0, skipped = 0
  for length in 1..16 {
    offset = 2 * offset + @next(1)
    if offset < code.counts[length] { return code.symbols[skipped + offset] }
    offset -= code.counts[length]
    skipped += code.counts[length]
  }

  panic("no such code")
}

// DEFLATE, from RFC 1951. It stops after the block that brings it to `size` bytes.
fn inflate(packed: [u8], size: Int) -> List<u8> {
  var bits = Bits { bytes: packed }, out = List<u8>()
  while out.size < size {
    match bits.next(3) >> 1 {
      0 => {
        bits.at = bits.at.round_up(8)
        for _ in 0..bits.next(32) & 0xffff { out.push(u8(bits.next(8))) }
      }
      1 => bits.read_block(edit out, code_of(List.filled_by(288, fixed_length)), code_of([5; 30]))
      else => {
        (literals, distances) = bits.read_codes()
        bits.read_block(edit out, literals, distances)
      }
    }
  }

  out
}

table fixed_length(symbol: Int) -> Int {
  144..=255 => 9
  256..=279 => 7
  else      => 8
}

fn Bits.read_codes(edit self) -> (Code, Code) {
  literals = 257 + @next(5)
  total = literals + 1 + @next(5)
  order = [16, 17, 18, 0, 8, 7, 9, 6, 10, 5, 11, 4, 12, 3, 13, 2, 14, 1, 15]
  var first = List.filled(19, 0)
  for i in 0..4 + @next(4) { first[order[i]] = @next(3) }

  code = code_of(first)
  var lengths = List<Int>()
  while lengths.size < total {
    (count, length) = match @symbol(code) {
      16 => (3 + @next(2), lengths[lengths.size - 1])
      17 => (3 + @next(3), 0)
      18 => (11 + @next(7), 0)
      plain => (1, plain)
    }

    lengths.grow_by(count, length)
  }

  (code_of(lengths[..literals]), code_of(lengths[literals..]))
}

fn Bits.read_block(edit self, edit out: List<u8>, literals: Code, distances: Code) {
  loop {
    symbol = @symbol(literals)
    if symbol == 256 { return }
    if symbol < 256 {
      out.push(u8(symbol))
      continue
    }

    count = if symbol == 285 { 258 } else { 3 + @widened(symbol - 257, 4) }
    far = @symbol(distances)
    back = 1 + @widened(far, 2)
    for _ in 0..count { out.push(out[out.size - back]) }
  }
}

// Each group of symbols covers twice the range of the one before, with one more extra bit.
fn Bits.widened(edit self, symbol: Int, group: Int) -> Int {
  if symbol < 2 * group { return symbol }
  extra = symbol / group - 1
  ((group + symbol % group) << extra) + @next(extra)
}
