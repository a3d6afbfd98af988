// A set of positions in a page, and the compact form that it has on the chip.
//
// There are five forms. Each starts with a two-byte head, whose top four bits are a code.
//
//     form     code      the other 12 bits    what follows
//     gaps     1 to 11   the count of bytes   the gap before each position, in a Rice code
//     bitmap   12        the count of bytes   a bit for each position, up to the last
//     grid     13, 14    the last position    nothing, as it's every position, or every other
//     spaced   15        the last position    two bytes: any other stride back from there
//     split    15        the last position    two bytes: `split_tag`, plus one odd position
//
// A split grid has every other position, and one odd one. Those are the headers of a full slab in
// which a block has been shrunk.
//
// A gap is written as `gap >> shift` zero bits, a one bit, and then its low `shift` bits. For
// blocks of mixed sizes that comes to about seven bits each.

must only panic explicitly

part proofs/positions, proofs/compact

pub const page_units = 4096
pub const head_bytes = 2

const bitmap_bytes = page_units / 8
const word_count = page_units / 64

// The compact form is never longer than this.
pub const max_bytes = head_bytes + bitmap_bytes

// Gaps are read and written a word at a time, so a buffer needs this much room after the last byte.
pub const padding = 8

// A code from 1 to `max_shift` is the shift of a list of gaps. Neither zeros nor ones make sense as
// a set, so a chip that has been wiped is noticed.
const max_shift = 11
const bitmap_code = 12
const grid_code = 13  // This is for a stride of 1, and the next is for a stride of 2.

// The spaced and split forms share this code, as there's none left. The two bytes after the head
// tell them apart, since no stride is as large as `split_tag`.
const pattern_code = 15
const split_tag = page_units

// Fewer positions than this are about as short in a list of gaps.
const min_pattern = 8

// The chip doesn't hold what the heap wrote to it.
pub data Damaged {}

pub type Position = Int where 0 <= it < page_units
pub type Edge = Int where 0 <= it <= page_units
pub type Stride = Int where 1 <= it <= 2

type Shift = Int where 1 <= it <= max_shift
type Form = gaps | bitmap | grid | spaced | split

pub type PositionSet { words: [u64; word_count] }

pub spec fn PositionSet.contains(self, at: Int) -> Bool {
  opaque

  claim if result { 0 <= at < page_units }

  0 <= at < page_units and has_bit(@words[at / 64], at % 64)
}

// Whether there's no position in `from..to`.
pub spec fn PositionSet.is_clear(self, from: Int, to: Int) -> Bool {
  every at: Int { not (from <= at < to and @contains(at)) }
}

pub fn PositionSet.new() -> PositionSet {
  claim result.is_clear(0, page_units)

  PositionSet { words: [0; word_count] }
}

pub fn PositionSet.has(self, at: Position) -> Bool {
  claim result == @contains(at)

  (@words[at / 64] & bit(at)) != 0
}

pub fn PositionSet.add(edit self, at: Position) {
  claim every other: Int {
    @contains(other) == ((old self).contains(other) or other == at)
  }

  @words[at / 64] |= bit(at)
}

pub fn PositionSet.remove(edit self, at: Position) {
  claim every other: Int {
    @contains(other) == ((old self).contains(other) and other != at)
  }

  @words[at / 64] &= ~bit(at)
}

pub fn PositionSet.remove_range(edit self, from: Edge, to: Edge) {
  claim every at: Int {
    @contains(at) == ((old self).contains(at) and not from <= at < to)
  }

  for index in from / 64..(to + 63) / 64 {
    invariant every at: Int {
      @contains(at) == ((old self).contains(at) and not from <= at < min(to, index * 64))
    }

    @words[index] &= ~bits_below(to - index * 64) | bits_below(from - index * 64)
  }
}

// Makes the positions below `end` exactly the multiples of `stride`.
pub fn PositionSet.set_grid(edit self, stride: Stride, end: Edge) {
  claim every at: Int {
    @contains(at) == if 0 <= at < end { is_multiple(at, stride) } else { (old self).contains(at) }
  }

  for index in 0..(end + 63) / 64 {
    inside = bits_below(end - index * 64)
    @words[index] = (@words[index] & ~inside) | (grid_word(stride) & inside)
  }
}

pub spec fn is_multiple(at: Int, stride: Int) -> Bool { stride == 1 or at % 2 == 0 }

// The first position from `from` on, or `page_units` if there's none.
pub fn PositionSet.next(self, from: Edge) -> Edge {
  claim @is_next(from, result)

  first_bit(from, index => @words[index])
}

// The same, but passing over the positions that are in `other`.
pub fn PositionSet.next_except(self, other: PositionSet, from: Edge) -> Edge {
  claim result >= from and @is_covered(other, from, result)
  claim result == page_units or (@contains(result) and not other.contains(result))

  first_bit(from, index => @words[index] & ~other.words[index])
}

// The last position below `end` that isn't in `other`.
pub fn PositionSet.previous_except(self, other: PositionSet, end: Edge) -> Position? {
  claim if result is some(at) { at < end and @contains(at) and not other.contains(at) }
  claim @is_covered(other, (result else -1) + 1, end)

  for index in reverse 0..(end + 63) / 64 {
    invariant @is_covered(other, index * 64, end)

    word = @words[index] & ~other.words[index] & bits_below(end - index * 64)
    proof {
      word_of(self, index)
      word_of(other, index)
      highest_bit(word)
    }

    if word != 0 { return index * 64 + word.bit_width() - 1 }
  }

  none
}

// Whether each position in `from..to` is in `other` too.
pub spec fn PositionSet.is_covered(self, other: PositionSet, from: Int, to: Int) -> Bool {
  every at: Int {
    not (from <= at < to and @contains(at)) or other.contains(at)
  }
}

// The stride, if the positions are evenly spaced all the way from the start of the page.
pub fn PositionSet.spacing(self) -> Int? {
  claim if result is some(stride) { @is_spaced(stride, @end_below(page_units) - 1) }

  first = @next(0)
  if first == page_units { return none }
  stride = @next(first + 1) - first
  if first >= stride or first + stride == page_units { return none }

  var expected = first
  spec var done = 0
  for index in 0..word_count {
    // The last position that was seen is just below `done`, and the next has to be `expected`.
    invariant @is_spaced_so_far(first, stride, done, expected)

    var word = @words[index]
    spec var from = index * 64
    while word != 0 {
      invariant @is_rest_of_word(index, from, word) and done <= from and @is_clear(done, from)
      decreases word

      proof next_in_word(self, index, from, word)
      if index * 64 + word.trailing_zeros() != expected { return none }
      proof one_more_stride(self, first, stride, done, expected)
      spec done = expected + 1
      spec from = done
      (word, expected) = (word & (word - 1), expected + stride)
    }
  }

  stride
}

// Whether the positions are `last`, and every `stride` back from there.
spec fn PositionSet.is_spaced(self, stride: Int, last: Int) -> Bool {
  1 <= stride <= last and every at: Int {
    @contains(at) == (0 <= at <= last and at % stride == last % stride)
  }
}

// Whether the positions are the even ones up to `last`, and `odd`.
spec fn PositionSet.is_split_grid(self, odd: Int, last: Int) -> Bool {
  0 <= odd < last and @contains(last) and every at: Int {
    @contains(at) == (at == odd or (0 <= at <= last and at % 2 == 0))
  }
}

// Whether they're what the two bytes after a head of the pattern code say.
spec fn PositionSet.fits_pattern(self, detail: Int, last: Int) -> Bool {
  if detail < split_tag {
    @is_spaced(detail, last)
  } else {
    @is_split_grid(detail - split_tag, last)
  }
}

// How many positions are below this one.
pub spec fn PositionSet.rank(self, at: Int) -> Int {
  decreases at
  claim 0 <= result <= max(at, 0)

  if at <= 0 { 0 } else { @rank(at - 1) + Int(@contains(at - 1)) }
}

// Numbers the members of `all` from 0, and returns the numbers of those that are in this set too.
pub simd fn PositionSet.ranks_in(self, all: PositionSet) -> PositionSet {
  claim result.has_ranks(self, all, page_units)

  var ranks = PositionSet(), before = 0
  for index in 0..word_count {
    invariant before == all.rank(index * 64) and ranks.has_ranks(self, all, index * 64)

    members = all.words[index]
    var word = @words[index] & members
    spec var done = index * 64
    proof {
      word_of(self, index)
      word_of(all, index)
      ranks_in_word(all, index)
      ranks_rise(all)
    }

    if members == u64.max_value() and before % 64 == 0 {
      spec earlier = ranks
      ranks.words[before / 64] = replace(edit word, 0)
      spec done += 64
      proof {
        one_word_changed(earlier, ranks, before / 64)
        ranks_in_full_word(all, index)
      }
    }

    while word != 0 {
      invariant index * 64 <= done <= index * 64 + 64 and ranks.has_ranks(self, all, done)
      invariant every k in 0..64 {
        has_bit(word, k) == (index * 64 + k >= done and has_bit(@words[index] & members, k))
      }

      decreases word

      spec at = index * 64 + word.trailing_zeros()
      proof lowest_bit(word)
      prove (word - 1) & ~word == bits_below(word.trailing_zeros())
      prove before + (members & (word - 1) & ~word).count_ones() == all.rank(at)
      proof no_ranks_between(ranks, self, all, done, at)
      ranks.add(before + (members & (word - 1) & ~word).count_ones())
      word &= word - 1
      spec done = at + 1
    }

    proof no_ranks_between(ranks, self, all, done, index * 64 + 64)
    before += members.count_ones()
  }

  ranks
}

// Whether this is what `part.ranks_in(all)` is for the positions below `end`.
pub spec fn PositionSet.has_ranks(self, part: PositionSet, all: PositionSet, end: Int) -> Bool {
  @is_clear(all.rank(end), page_units) and every at: Int {
    not (at < end and all.contains(at)) or @contains(all.rank(at)) == part.contains(at)
  }
}

// The reverse of `ranks_in`. It fills an empty set.
pub fn PositionSet.add_ranks(edit self, ranks: PositionSet, all: PositionSet) {
  claim succeeds == ranks.is_clear(all.rank(page_units), page_units)
  claim if (old self).is_clear(0, page_units) { @has_ranked(ranks, all, page_units) }

  spec was_empty = @is_clear(0, page_units)
  proof ranks_rise(all)
  var before = 0, rank = ranks.next(0)
  for index in 0..word_count {
    invariant before == all.rank(index * 64) and ranks.is_next(before, rank)
    invariant if was_empty { @has_ranked(ranks, all, rank) }

    var members = all.words[index], first = before
    before += members.count_ones()
    proof {
      word_of(all, index)
      ranks_in_word(all, index)
    }

    if rank >= before { continue }
    if members == u64.max_value() and first % 64 == 0 {
      spec earlier = self
      @words[index] = ranks.words[first / 64]
      rank = ranks.next(before)
      proof {
        one_word_changed(earlier, self, index)
        word_of(ranks, first / 64)
        ranks_in_full_word(all, index)
      }
    }

    while rank < before {
      invariant all.rank(index * 64) <= first <= rank and all.is_word_from(index, first, members)
      invariant ranks.is_next(min(rank, before), rank)
      invariant if was_empty { @has_ranked(ranks, all, rank) }
      decreases page_units - rank

      for skipped in first..rank {
        proof lowest_has_rank(all, index, skipped, members)
        members &= members - 1
      }

      spec earlier = self
      proof lowest_has_rank(all, index, rank, members)
      @words[index] |= members & ~(members - 1)
      prove every at: Int {
        @contains(at) == (earlier.contains(at) or at == index * 64 + members.trailing_zeros())
      } by {
        one_word_changed(earlier, self, index)
      }

      (first, rank) = (rank, ranks.next(rank + 1))
    }
  }

  if rank < page_units { fail Damaged {} }
}

// Whether these are the members of `all` whose ranks are in `ranks`, and below `limit`.
pub spec fn PositionSet.has_ranked(self, ranks: PositionSet, all: PositionSet, limit: Int) -> Bool {
  every at: Int {
    @contains(at) == (all.contains(at) and ranks.contains(all.rank(at)) and all.rank(at) < limit)
  }
}

// Whether `at` is the first position from `from` on, or `page_units` if there's none.
pub spec fn PositionSet.is_next(self, from: Int, at: Int) -> Bool {
  from <= at and @is_clear(from, at) and (at == page_units or @contains(at))
}

// Whether these bytes are a compact form of the set, as the top of this file describes it.
pub spec fn PositionSet.is_spelled_by(self, bytes: [u8]) -> Bool {
  opaque

  claim if result {
    head_bytes <= bytes.size <= head_bytes + (@end_below(page_units) + 7) / 8
      and bytes.size == form_size(number_at(bytes, 0))
  }

  if not head_bytes <= bytes.size <= head_bytes + (@end_below(page_units) + 7) / 8 { return false }
  (head, body) = (number_at(bytes, 0), bytes[head_bytes..])
  (code, number) = (head / 4096, head % 4096)
  bytes.size == form_size(head)
    and if code == pattern_code {
      number >= 2 * min_pattern and @fits_pattern(number_at(body, 0), number)
    } else if code >= grid_code {
      @is_grid(code - grid_code + 1, number + 1)
    } else if code == bitmap_code {
      @is_bitmap(body)
    } else {
      code >= 1 and @is_gap_list(code, body)
    }
}

// The size of the compact form that has this head.
pub spec fn form_size(head: Int) -> Int {
  head_bytes
    + if head / 4096 == pattern_code {
      2
    } else if head / 4096 >= grid_code {
      0
    } else {
      head % 4096
    }
}

pub spec fn number_at(bytes: [u8], at: Int) -> Int {
  claim 0 <= result < 1 << 16

  if 0 <= at < bytes.size - 1 { bytes[at] + 256 * Int(bytes[at + 1]) } else { 0 }
}

// Writes the compact form at the start of `out`, and returns its size.
pub simd fn PositionSet.encode(self, edit out: [u8; max_bytes + padding]) -> Int {
  claim head_bytes <= result <= head_bytes + (@end_below(page_units) + 7) / 8
  claim @is_spelled_by(out[..result])

  count = @count()
  end = @end()
  for stride in 1..=2 {
    if count > 0 and count == (end + stride - 1) / stride and @is_on_grid(stride) {
      out.store_le16(0, u16(((grid_code + stride - 1) << 12) + end - 1))
      proof {
        full_grid(self, stride, end)
        grid_is_spelled(self, stride, out[..head_bytes])
      }

      return head_bytes
    }
  }

  if count >= min_pattern and end > 2 * min_pattern {
    if @spacing() is some(stride) { return write_pattern(end - 1, stride, edit out) }
    if @split_at(end) is some(odd) { return write_pattern(end - 1, split_tag + odd, edit out) }
  }

  // A change to a bitmap only alters one byte, which makes up for its being a little longer.
  var code = bitmap_code, size = (end + 7) / 8
  if count > 0 and count * 5 <= end {
    code = u64((end - count) / count).bit_width() - 1
    proof gaps_are_short(self, code)
    size = @write_gaps(code, edit out[head_bytes..])
  } else {
    @write_bitmap(end, edit out[head_bytes..])
  }

  out.store_le16(0, u16((code << 12) + size))
  head_bytes + size
}

// Whether a set in a page of so many units could have this head.
pub spec fn is_head(head: Int, units: Int) -> Bool {
  head >= 4096
    and form_size(head) <= head_bytes + (units + 7) / 8
    and (head / 4096 != pattern_code or units > 2 * min_pattern)
}

// The size of the compact form that starts with this head, in a page of so many units.
pub fn size_from_head(head: u16, units: Edge) -> Int {
  claim if succeeds { head_bytes <= result <= head_bytes + (units + 7) / 8 }
  claim if succeeds { result == form_size(head) }
  claim if is_head(head, units) { succeeds }

  (code, number) = (Int(head >> 12), Int(head & 0xfff))
  if code == grid_code or code == grid_code + 1 { return head_bytes }
  if code == pattern_code and units > 2 * min_pattern { return head_bytes + 2 }
  if not 1 <= code <= bitmap_code or number > (units + 7) / 8 { fail Damaged {} }
  head_bytes + number
}

// Fills an empty set from the compact form at the start of `bytes`. Each position has to be below
// `units`.
pub simd fn PositionSet.decode(edit self, bytes: [u8], units: Edge) {
  require bytes.size >= max_bytes + padding
  claim if succeeds { @is_clear(units, page_units) }

  // A set reads back as it was written.
  claim every set: PositionSet {
    if (old self).is_clear(0, page_units) and set.starts(bytes, units) { succeeds and self == set }
  }

  head = bytes.load_le16(0)
  prove every set: PositionSet {
    if set.starts(bytes, units) { set.fits_head(head, bytes[head_bytes..], units) }
  } by {
    head_of(set, bytes, units)
  }

  size = size_from_head(head, units) - head_bytes
  (code, last, body) = (Int(head >> 12), Int(head & 0xfff), bytes[head_bytes..])
  match form_of(code, body) {
    :gaps => @read_gaps(code, body, size)
    :bitmap => @read_bitmap(body, size)
    :grid => @set_grid(if code == grid_code { 1 } else { 2 }, last + 1)
    :spaced => @read_spaced(body, last)
    :split => @read_split(body, last)
  }

  prove every set: PositionSet {
    if (old self).is_clear(0, page_units) and set.starts(bytes, units) { self == set }
  } by {
    same_positions(self, set)
  }

  if @next(units) < page_units { fail Damaged {} }
}

// Whether the bytes start with this set's compact form, and the set fits a page of so many units.
pub spec fn PositionSet.starts(self, bytes: [u8], units: Int) -> Bool {
  size = form_size(number_at(bytes, 0))
  size <= bytes.size
    and @is_spelled_by(bytes[..size])
    and 0 <= units
    and @is_clear(units, page_units)
}

// Which form has this code in its head, and these bytes after it.
inline fn form_of(code: Int, body: [u8]) -> Form {
  proved require body.size >= 2

  if code == pattern_code {
    return if body.load_le16(0) < split_tag { :spaced } else { :split }
  }

  if code >= grid_code { :grid } else if code == bitmap_code { :bitmap } else { :gaps }
}

// Writes a spaced or a split form, and returns its size.
inline fn write_pattern(last: Position, detail: Int, edit out: [u8; max_bytes + padding]) -> Int {
  proved require 0 <= detail < split_tag + page_units

  out.store_le16(0, u16((pattern_code << 12) + last))
  out.store_le16(head_bytes, u16(detail))
  head_bytes + 2
}

inline fn PositionSet.read_split(edit self, body: [u8], last: Position) {
  proved require body.size >= 2 and number_at(body, 0) >= split_tag

  odd = Int(body.load_le16(0)) - split_tag
  if odd >= last { fail Damaged {} }
  @set_grid(2, last + 1)
  @add(odd)
}

inline fn PositionSet.read_spaced(edit self, body: [u8], last: Position) {
  proved require body.size >= 2
  claim succeeds == (1 <= number_at(body, 0) <= last)
  claim if succeeds and (old self).is_clear(0, page_units) { @is_spaced(number_at(body, 0), last) }

  stride = Int(body.load_le16(0))
  if not 1 <= stride <= last { fail Damaged {} }
  for at in last % stride..=last by stride {
    invariant at % stride == last % stride
    invariant every other: Int {
      @contains(other)
        == ((old self).contains(other) or (0 <= other < at and other % stride == last % stride))
    }

    @add(at)
  }
}

inline fn PositionSet.write_bitmap(self, end: Edge, edit out: [u8]) {
  proved require @is_clear(end, page_units) and out.size >= bitmap_bytes
  claim @is_bitmap(out[..(end + 7) / 8])

  for index in 0..(end + 63) / 64 {
    invariant every at in 0..index * 64 { bit_in(out, at) == @contains(at) }

    out.store_le64(index * 8, @words[index])
    proof loaded_bits(out, index * 8)
  }
}

inline fn PositionSet.read_bitmap(edit self, body: [u8], size: Int) {
  proved require 0 <= size <= bitmap_bytes <= body.size
  claim if (old self).is_clear(0, page_units) { @is_bitmap(body[..size]) }

  for index in 0..(size + 7) / 8 {
    invariant every at: Int {
      @contains(at)
        == if at < index * 64 {
          at < size * 8 and bit_in(body, at)
        } else {
          (old self).contains(at)
        }
    }

    @words[index] = body.load_le64(index * 8) & bits_below(size * 8 - index * 64)
    proof loaded_bits(body, index * 8)
  }
}

// Returns the count of bytes.
inline fn PositionSet.write_gaps(self, shift: Shift, edit out: [u8]) -> Int {
  proved require @codes(shift, page_units).size <= page_units and out.size >= bitmap_bytes + padding
  claim result == (@codes(shift, page_units).size + 7) / 8
  claim @is_gap_list(shift, out[..result])

  var size = 0, buffer: u64 = 0, buffered = 0, expected = 0
  for index in 0..word_count {
    invariant 0 <= size and 0 <= buffered < 44 and expected == @end_below(index * 64)
    invariant size * 8 + buffered == @codes(shift, index * 64).size

    // The bytes so far, and then the buffer, are the codes for the words so far.
    invariant is_written(@codes(shift, index * 64), out, size, buffer)

    var word = @words[index]
    spec var done = index * 64
    while word != 0 {
      invariant 0 <= size and 0 <= buffered < 44 and expected == @end_below(done)
      invariant size * 8 + buffered == @codes(shift, done).size
      decreases word

      at = index * 64 + word.trailing_zeros()
      proof {
        next_in_word(self, index, done, word)
        next_code(self, shift, done, at)
      }

      word &= word - 1
      gap = at - expected
      expected = at + 1

      buffered += gap >> shift
      while buffered >= 32 {
        spec before = out
        out.store_le32(size, u32.wrap(buffer))
        proof half_stored(@codes(shift, done), before, out, size, buffer)
        (size, buffer, buffered) = (size + 4, buffer >> 32, buffered - 32)
      }

      proof code_written(@codes(shift, done), out, size, buffer, buffered, gap, shift)
      buffer |= (((u64(gap) & bits_below(shift)) << 1) | 1) << buffered
      buffered += shift + 1
      spec done = at + 1
    }

    proof nothing_between(self, shift, done, index * 64 + 64)
  }

  spec before = out
  out.store_le64(size, buffer)
  proof all_stored(@codes(shift, page_units), before, out, size, buffer)
  size + (buffered + 7) / 8
}

inline fn PositionSet.read_gaps(edit self, shift: Shift, body: [u8], size: Int) {
  proved require 0 <= size <= bitmap_bytes and body.size >= bitmap_bytes + padding
  spec was_empty = (old self).is_clear(0, page_units)
  claim every set: PositionSet {
    if was_empty and set.is_gap_list(shift, body[..size]) {
      succeeds and @is_same_below(set, page_units)
    }
  }

  var done = 0, at = 0

  // The gap that's being read starts at this bit, and counts from this position.
  spec var start = 0
  spec var from = 0
  while done < size * 8 {
    invariant 0 <= start <= done
      and 0 <= from <= page_units
      and at == from + ((done - start) << shift)
    invariant done <= size * 8 + 32 and is_zero(body, start, done)
    invariant every set: PositionSet {
      if (old self).is_clear(0, page_units) and set.is_gap_list(shift, body[..size]) {
        @is_same_below(set, from) and set.has_gap_at(shift, from, start)
      }
    }

    decreases size * 8 + 32 - done

    window = body.load_le64(done / 8) >> (done % 8)
    zeros = (window | (1 << 32)).trailing_zeros()
    proof window_read(body, done, shift)
    at += zeros << shift
    done += zeros
    if zeros == 32 { continue }
    if done >= size * 8 { break }  // The zeros only filled up the last byte.

    low = (window >> (zeros + 1)) & bits_below(shift)
    at += Int(low)
    prove every set: PositionSet {
      if set.is_gap_list(shift, body[..size]) and set.has_gap_at(shift, from, start) {
        set.is_next(from, at)
          and set.contains(at)
          and set.has_gap_at(shift, at + 1, done + shift + 1)
          and done + shift + 1 <= size * 8
      }
    } by {
      gap_read(set, shift, body, size, from, start, done, low)
    }

    done += shift + 1
    if at >= page_units or done > size * 8 { fail Damaged {} }
    @add(at)
    at += 1
    spec from = at
    spec start = done
  }

  prove every set: PositionSet {
    if set.is_gap_list(shift, body[..size]) and set.has_gap_at(shift, from, start) {
      set.is_clear(from, page_units)
    }
  } by {
    no_gap_left(set, shift, body, size, from, start)
  }
}

inline fn PositionSet.count(self) -> Int {
  claim result == @rank(page_units)

  var count = 0
  for index, word in @words {
    proof ranks_in_word(self, index)
    count += word.count_ones()
  }

  count
}

// One more than the last position below `limit`, or 0 if there's none.
pub spec fn PositionSet.end_below(self, limit: Int) -> Int {
  decreases limit
  claim @rank(limit) <= result <= max(limit, 0) and @rank(result) == @rank(limit)
  claim @is_clear(result, limit) and (result == 0 or @contains(result - 1))

  if limit <= 0 { 0 } else if @contains(limit - 1) { limit } else { @end_below(limit - 1) }
}

inline fn PositionSet.end(self) -> Edge {
  claim result == @end_below(page_units)

  for index in reverse 0..word_count {
    invariant @is_clear(index * 64, page_units)

    proof {
      word_of(self, index)
      highest_bit(@words[index])
    }

    if @words[index] != 0 { return index * 64 + @words[index].bit_width() }
  }

  0
}

// The odd position, if the set is a split grid.
fn PositionSet.split_at(self, end: Edge) -> Position? {
  proved require @is_clear(end, page_units) and @contains(end - 1)
  claim if result is some(odd) { @is_split_grid(odd, end - 1) }

  odd = first_bit(0, index => @words[index] & ~grid_word(2))
  if odd >= end - 1 { return none }
  for index, word in @words {
    invariant every at in 0..index * 64 {
      @contains(at) == (at == odd or (at < end and at % 2 == 0))
    }

    extra = if index == odd / 64 { bit(odd) } else { 0 }
    if word != (grid_word(2) & bits_below(end - index * 64)) | extra { return none }
  }

  odd
}

fn PositionSet.is_on_grid(self, stride: Stride) -> Bool {
  claim if result {
    every at: Int { not @contains(at) or is_multiple(at, stride) }
  }

  @words.all(word => (word & ~grid_word(stride)) == 0)
}

inline fn first_bit(from: Edge, word_at: pure fn(Int) -> u64) -> Edge {
  claim result >= from and (result == page_units or has_bit(word_at(result / 64), result % 64))
  claim every at in from..result { not has_bit(word_at(at / 64), at % 64) }

  var wanted = ~bits_below(from % 64)
  for index in from / 64..word_count {
    word = word_at(index) & wanted
    if word != 0 { return index * 64 + word.trailing_zeros() }
    wanted = u64.max_value()
  }

  page_units
}

fn grid_word(stride: Stride) -> u64 {
  claim every k in 0..64 { has_bit(result, k) == is_multiple(k, stride) }

  if stride == 1 { u64.max_value() } else { 0x5555_5555_5555_5555 }
}

fn bit(at: Position) -> u64 { u64(1) << (at % 64) }

// The low `count` bits, which is none of them if it's negative and all if it's over 64.
fn bits_below(count: Int) -> u64 {
  claim every k in 0..64 { has_bit(result, k) == (k < count) }

  if count <= 0 { 0 } else if count >= 64 { u64.max_value() } else { (u64(1) << count) - 1 }
}
