// The compact form of a set of marks.

part of marks

// The bits for the gaps before the positions that are below `limit`.
spec fn Marks.codes(self, shift: Shift, limit: Int) -> [Bool] {
  decreases limit

  if limit <= 0 { return [] }
  before = @codes(shift, limit - 1)
  if @contains(limit - 1) {
    before + code(limit - 1 - @end_below(limit - 1), shift)
  } else {
    before
  }
}

spec fn code(gap: Int, shift: Shift) -> [Bool] {
  opaque

  require 0 <= gap < page_units

  spec one = gap >> shift
  claim result.size == one + 1 + shift
  claim every i in 0..result.size { result[i] == (i == one or has_bit(u64(gap), i - one - 1)) }

  zeros = gap >> shift
  range_list(0, zeros + 1 + shift).map(i => i == zeros or has_bit(u64(gap), i - zeros - 1))
}

proof fn nothing_between(set: Marks, shift: Shift, from: Int, to: Int) {
  require 0 <= from <= to and set.is_clear(from, to)
  claim set.codes(shift, to) == set.codes(shift, from) and set.end_below(to) == set.end_below(from)
  decreases to

  if from < to { nothing_between(set, shift, from, to - 1) }
}

proof fn codes_grow(set: Marks, shift: Shift, from: Int, to: Int) {
  require 0 <= from <= to
  claim set.codes(shift, from).is_prefix_of(set.codes(shift, to))
  decreases to

  if from < to { codes_grow(set, shift, from, to - 1) }
}

proof fn next_code(set: Marks, shift: Shift, from: Int, at: Int) {
  require 0 <= from <= at and set.is_clear(from, at) and set.contains(at)
  claim set.codes(shift, at + 1) == set.codes(shift, from) + code(at - set.end_below(from), shift)
  claim set.codes(shift, at + 1).is_prefix_of(set.codes(shift, page_units))
  claim set.end_below(at + 1) == at + 1

  nothing_between(set, shift, from, at)
  codes_grow(set, shift, at + 1, page_units)
}

proof fn size_of_codes(set: Marks, shift: Shift, limit: Int) {
  spec count = set.rank(limit)
  claim set.codes(shift, limit).size
      <= ((set.end_below(limit) - count) >> shift) + count * (shift + 1) by {
    cases shift
  }

  decreases limit

  if limit > 0 { size_of_codes(set, shift, limit - 1) }
}

// With the shift that `encode` chooses, a list of gaps is no longer than a bitmap.
proof fn gaps_are_short(set: Marks, shift: Int) {
  spec (count, end) = (set.rank(page_units), set.end_below(page_units))

  require count > 0 and count * 5 <= end and shift == u64((end - count) / count).bit_width() - 1

  claim 2 <= shift <= max_shift and set.codes(shift, page_units).size <= end

  mean = (end - count) / count
  prove 4 <= mean < page_units and mean * count <= end - count < (mean + 1) * count
  prove 2 <= shift <= max_shift and 1 << shift <= mean < 2 << shift
  size_of_codes(set, shift, page_units)
  prove count << shift <= end - count < (2 * count) << shift by { cases shift }
  prove ((end - count) >> shift) + count * (shift + 1) <= end by { cases shift }
}
