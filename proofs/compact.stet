// The compact form of a set of positions.

part of positions

// The bits for the gaps before the positions that are below `limit`.
spec fn PositionSet.codes(self, shift: Shift, limit: Int) -> [Bool] {
  decreases limit

  if limit <= 0 { return [] }
  before = @codes(shift, limit - 1)
  if @contains(limit - 1) {
    before + code(limit - 1 - @end_below(limit - 1), shift)
  } else {
    before
  }
}

spec fn code(gap: Int, shift: Shift) -> [Bool] {
  opaque

  require 0 <= gap < page_units

  spec one = gap >> shift
  claim result.size == one + 1 + shift
  claim every i in 0..result.size { result[i] == (i == one or has_bit(u64(gap), i - one - 1)) }

  zeros = gap >> shift
  range_list(0, zeros + 1 + shift).map(i => i == zeros or has_bit(u64(gap), i - zeros - 1))
}

proof fn nothing_between(set: PositionSet, shift: Shift, from: Int, to: Int) {
  require 0 <= from <= to and set.is_clear(from, to)
  claim set.codes(shift, to) == set.codes(shift, from) and set.end_below(to) == set.end_below(from)
  decreases to

  if from < to { nothing_between(set, shift, from, to - 1) }
}

proof fn codes_grow(set: PositionSet, shift: Shift, from: Int, to: Int) {
  require 0 <= from <= to
  claim set.codes(shift, from).is_prefix_of(set.codes(shift, to))
  decreases to

  if from < to { codes_grow(set, shift, from, to - 1) }
}

proof fn next_code(set: PositionSet, shift: Shift, from: Int, at: Int) {
  require 0 <= from <= at and set.is_clear(from, at) and set.contains(at)
  claim set.codes(shift, at + 1) == set.codes(shift, from) + code(at - set.end_below(from), shift)
  claim set.codes(shift, at + 1).is_prefix_of(set.codes(shift, page_units))
  claim set.end_below(at + 1) == at + 1

  nothing_between(set, shift, from, at)
  codes_grow(set, shift, at + 1, page_units)
}

proof fn size_of_codes(set: PositionSet, shift: Shift, limit: Int) {
  spec count = set.rank(limit)
  claim set.codes(shift, limit).size
    <= ((set.end_below(limit) - count) >> shift) + count * (shift + 1)

  decreases limit

  if limit > 0 { size_of_codes(set, shift, limit - 1) }
}

// With the shift that `encode` chooses, a list of gaps is no longer than a bitmap.
proof fn gaps_are_short(set: PositionSet, shift: Int) {
  spec (count, end) = (set.rank(page_units), set.end_below(page_units))

  require count > 0 and count * 5 <= end and shift == u64((end - count) / count).bit_width() - 1

  claim 2 <= shift <= max_shift and set.codes(shift, page_units).size <= end

  mean = (end - count) / count
  prove 4 <= mean < page_units and mean * count <= end - count < (mean + 1) * count
  size_of_codes(set, shift, page_units)
}

spec fn PositionSet.is_grid(self, stride: Int, end: Int) -> Bool {
  every at: Int { @contains(at) == (0 <= at < end and is_multiple(at, stride)) }
}

spec fn PositionSet.is_bitmap(self, body: [u8]) -> Bool {
  every at: Int { @contains(at) == bit_in(body, at) }
}

spec fn PositionSet.is_gap_list(self, shift: Shift, body: [u8]) -> Bool {
  packs(body, @codes(shift, page_units))
}

// Whether the bytes are these bits, with zeros to fill the last.
spec fn packs(bytes: [u8], bits: [Bool]) -> Bool {
  bytes.size == (bits.size + 7) / 8 and every at: Int { bit_in(bytes, at) == is_set(bits, at) }
}

spec fn bit_in(bytes: [u8], at: Int) -> Bool {
  opaque

  claim if result { 0 <= at < 8 * bytes.size }

  0 <= at < 8 * bytes.size and has_bit(bytes[at / 8], at % 8)
}

spec fn is_set(bits: [Bool], at: Int) -> Bool { 0 <= at < bits.size and bits[at] }

spec fn is_zero(bytes: [u8], from: Int, to: Int) -> Bool {
  every at: Int { not (from <= at < to and bit_in(bytes, at)) }
}

proof fn loaded_bits(bytes: [u8], start: Int) {
  require 0 <= start and start + 8 <= bytes.size
  claim every at: Int {
    if start * 8 <= at < start * 8 + 64 {
      bit_in(bytes, at) == has_bit(bytes.load_le64(start), at - start * 8)
    }
  }

  prove every k in 0..64 {
    has_bit(bytes[start + k / 8], k % 8) == has_bit(bytes.load_le64(start), k)
  }
}

proof fn same_bits(a: [u8], b: [u8], size: Int) {
  require 0 <= size <= min(a.size, b.size) and a[..size] == b[..size]
  claim every at: Int { at >= size * 8 or bit_in(a, at) == bit_in(b, at) }
}

// Heads.

proof fn grid_is_spelled(set: PositionSet, stride: Stride, bytes: [u8]) {
  spec end = set.end_below(page_units)

  require end > 0 and set.is_grid(stride, end)
  require bytes.size == head_bytes
    and number_at(bytes, 0) == (grid_code + stride - 1) * 4096 + end - 1

  claim set.is_spelled_by(bytes)
}

// What a reader that has got as far as the head knows of a set that was written there.
pub spec fn PositionSet.fits_head(self, head: Int, body: [u8], units: Int) -> Bool {
  (code, number) = (head / 4096, head % 4096)
  code >= 1
    and form_size(head) <= head_bytes + (units + 7) / 8
    and if code == pattern_code {
      units > 2 * min_pattern and @fits_pattern(number_at(body, 0), number)
    } else if code >= grid_code {
      @is_grid(code - grid_code + 1, number + 1)
    } else if code == bitmap_code {
      number <= body.size and @is_bitmap(body[..number])
    } else {
      number <= body.size and @is_gap_list(code, body[..number])
    }
}

pub proof fn head_of(set: PositionSet, bytes: [u8], units: Int) {
  require set.starts(bytes, units)
  claim set.fits_head(number_at(bytes, 0), bytes[head_bytes..], units)
  claim is_head(number_at(bytes, 0), units)
}

// Grids and strides.

proof fn full_grid(set: PositionSet, stride: Stride, end: Int) {
  require end >= 0 and every at: Int { not set.contains(at) or is_multiple(at, stride) }

  spec most = if stride == 1 { end } else { (end + 1) / 2 }
  claim set.rank(end) <= most
  claim if set.rank(end) == most {
    every at: Int {
      not (0 <= at < end and is_multiple(at, stride)) or set.contains(at)
    }
  }

  decreases end

  if end > 0 { full_grid(set, stride, end - 1) }
}

// Whether the positions below `done` are every `stride` from `first`, and `next` would follow them.
spec fn PositionSet.is_spaced_so_far(self, first: Int, stride: Int, done: Int, next: Int) -> Bool {
  0 <= first < stride
    and first <= next
    and next % stride == first
    and (if done == 0 {
      next == first
    } else {
      next == done - 1 + stride and @contains(done - 1) and (done - 1) % stride == first
    })
    and every at in 0..next { (at < done and @contains(at)) == (at % stride == first) }
}

proof fn one_more_stride(set: PositionSet, first: Int, stride: Int, done: Int, next: Int) {
  require set.is_spaced_so_far(first, stride, done, next)
  require done <= next and set.is_clear(done, next) and set.contains(next)
  claim set.is_spaced_so_far(first, stride, next + 1, next + stride)
}

// Writing gaps.

// Whether the first `size` bytes, and then the buffer, are these bits and then zeros.
spec fn is_written(bits: [Bool], out: [u8], size: Int, buffer: u64) -> Bool {
  opaque

  every at: Int {
    is_set(bits, at) == if at < size * 8 { bit_in(out, at) } else { has_bit(buffer, at - size * 8) }
  }
}

proof fn half_stored(bits: [Bool], before: [u8], out: [u8], size: Int, buffer: u64) {
  require 0 <= size
    and size + 4 <= out.size
    and before.size == out.size
    and before[..size] == out[..size]
  require is_written(bits, before, size, buffer) and out.load_le32(size) == u32.wrap(buffer)
  claim is_written(bits, out, size + 4, buffer >> 32)

  prove every k in 0..32 { has_bit(out[size + k / 8], k % 8) == has_bit(buffer, k) }
}

proof fn code_written(
  bits: [Bool],
  out: [u8],
  size: Int,
  buffer: u64,
  buffered: Int,
  gap: Position,
  shift: Shift,
) {
  require 0 <= size and 0 <= buffered < 32 and size * 8 + buffered == bits.size + (gap >> shift)
  require is_written(bits, out, size, buffer)

  spec field = (((u64(gap) & bits_below(shift)) << 1) | 1) << buffered
  claim is_written(bits + code(gap, shift), out, size, buffer | u64(field))
}

proof fn all_stored(bits: [Bool], before: [u8], out: [u8], size: Int, buffer: u64) {
  require 0 <= size
    and size + 8 <= out.size
    and before.size == out.size
    and before[..size] == out[..size]
  require is_written(bits, before, size, buffer) and out.load_le64(size) == buffer
  require size * 8 <= bits.size <= size * 8 + 64
  claim packs(out[..(bits.size + 7) / 8], bits)

  same_bits(before, out, size)
  loaded_bits(out, size)
}

// Reading gaps.

// Whether the gap that counts from position `from` starts at bit `start`.
spec fn PositionSet.has_gap_at(self, shift: Shift, from: Int, start: Int) -> Bool {
  0 <= from <= page_units and @end_below(from) == from and @codes(shift, from).size == start
}

// Whether `low` is the `shift` bits that follow the one at `one`.
spec fn follows(low: u64, body: [u8], one: Int, shift: Int) -> Bool {
  every k in 0..64 { has_bit(low, k) == (k < shift and bit_in(body, one + 1 + k)) }
}

proof fn window_read(body: [u8], done: Size, shift: Shift) {
  require done / 8 + 8 <= body.size

  spec window = body.load_le64(done / 8) >> (done % 8)
  spec zeros = (window | (1 << 32)).trailing_zeros()
  claim zeros <= 32 and is_zero(body, done, done + zeros)
  claim if zeros < 32 {
    bit_in(body, done + zeros)
      and follows((window >> (zeros + 1)) & bits_below(shift), body, done + zeros, shift)
  }

  word = body.load_le64(done / 8)
  bits = word >> (done % 8)
  loaded_bits(body, done / 8)
  lowest_bit(bits | (1 << 32))
}

// The bits from `start` on are the code for the next position.
proof fn code_at(
  set: PositionSet,
  shift: Shift,
  body: [u8],
  size: Int,
  from: Int,
  start: Int,
  at: Int,
) {
  require 0 <= size <= min(body.size, bitmap_bytes) and set.is_gap_list(shift, body[..size])
  require set.has_gap_at(shift, from, start) and set.is_next(from, at) and at < page_units

  spec bits = code(at - from, shift)
  claim start + bits.size <= size * 8 and set.has_gap_at(shift, at + 1, start + bits.size)
  claim every i in start..start + bits.size { bit_in(body, i) == bits[i - start] }

  next_code(set, shift, from, at)
  same_bits(body, body[..size], size)
}

proof fn gap_read(
  set: PositionSet,
  shift: Shift,
  body: [u8],
  size: Int,
  from: Int,
  start: Int,
  one: Int,
  low: u64,
) {
  require 0 <= size <= min(body.size, bitmap_bytes)
    and set.is_gap_list(shift, body[..size])
    and set.has_gap_at(shift, from, start)
  require start <= one < size * 8
    and is_zero(body, start, one)
    and bit_in(body, one)
    and follows(low, body, one, shift)

  spec at = from + ((one - start) << shift) + low
  claim set.is_next(from, at)
    and set.contains(at)
    and set.has_gap_at(shift, at + 1, one + shift + 1)
  claim one + shift + 1 <= size * 8

  next = set.next(from)
  same_bits(body, body[..size], size)
  prove next < page_units by {
    if next == page_units { nothing_between(set, shift, from, next) }
  }

  code_at(set, shift, body, size, from, start, next)
  gap = next - from
  prove one == start + (gap >> shift)
  same_word(low, u64(gap) & bits_below(shift))
  prove gap == ((gap >> shift) << shift) + low
}

proof fn no_gap_left(set: PositionSet, shift: Shift, body: [u8], size: Int, from: Int, start: Int) {
  require 0 <= size <= min(body.size, bitmap_bytes) and set.is_gap_list(shift, body[..size])
  require set.has_gap_at(shift, from, start) and is_zero(body, start, size * 8)
  claim set.is_clear(from, page_units)

  next = set.next(from)
  if next < page_units {
    code_at(set, shift, body, size, from, start, next)
    prove bit_in(body, start + ((next - from) >> shift))
  }
}
