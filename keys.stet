// A sorted set of numbers in a fixed count of bytes. Each is kept as the gap from the one below it,
// so close ones take a byte each, and most others two.
//
// A gap is written seven bits at a time, and a byte's top bit says that there's more of it in the
// byte before. So the set is read from the top down, and high keys are the quickest to reach.

pub const key_limit = 1 << 22

// Adding a key never takes more than this.
const max_gap_bytes = 4

pub type Key = Int where 0 <= it < key_limit

// `top` is one more than the highest key, or 0 if there's none.
pub type Keys<capacity> { bytes: [u8; capacity], pub readonly size: u16, top: u32 }
  where size <= capacity and top <= key_limit

// The keys from some point down. They're in `bytes[..end]`, and `top` is as it is for a whole set.
type Rest { end: Int, top: Int }

pub fn Keys.new() -> Keys<capacity> { Keys { bytes: [0; capacity], size: 0, top: 0 } }

pub fn Keys.is_empty(self) -> Bool { @size == 0 }
pub fn Keys.has_room(self) -> Bool { Int(@size) + max_gap_bytes <= capacity }

// Returns false, and changes nothing, if the key is there already.
pub fn Keys.add(edit self, key: Key) -> Bool {
  require @has_room()

  if key >= @top {
    @size = u16(@write_gap(@size, key + 1 - @top))
    @top = u32(key + 1)
    return true
  }

  var above = @whole(), below = @after(above)
  while below.top > key { (above, below) = (below, @after(below)) }
  if above.top == key + 1 { return false }

  (lower, upper) = (key + 1 - below.top, above.top - key - 1)
  @move_tail(above.end, below.end + gap_size(lower) + gap_size(upper))
  _ = @write_gap(@write_gap(below.end, lower), upper)
  true
}

// Removes the highest key.
pub fn Keys.pop(edit self) -> Key? {
  if @is_empty() { return none }
  key = Int(@top) - 1
  rest = @after(@whole())
  (@size, @top) = (u16(rest.end), u32(rest.top))
  key
}

// The highest key below `limit`.
pub fn Keys.last_below(self, limit: Int) -> Key? {
  var rest = @whole()
  while rest.end > 0 and rest.top > limit { rest = @after(rest) }
  if rest.end > 0 { rest.top - 1 } else { none }
}

// Calls `visit` with each key in `from..to`, highest first.
pub inline fn Keys.each(self, from: Size, to: Size, visit: fn(Key)) {
  var rest = @whole()
  while rest.top > from {
    if rest.top <= to { visit(rest.top - 1) }
    rest = @after(rest)
  }
}

// Removes the keys in `from..to`, highest first, and passes each to `accept`. If it returns false,
// that key is the last to be removed, and is returned.
pub inline fn Keys.drain(edit self, from: Size, to: Size, accept: fn(Key) -> Bool) -> Key? {
  var above = Rest { end: 0, top: 0 }, rest = @whole()
  while rest.top > to { (above, rest) = (rest, @after(rest)) }

  var refused: Key? = none
  while rest.top > from and refused is none {
    if not accept(rest.top - 1) { refused = rest.top - 1 }
    rest = @after(rest)
  }

  if above.end == 0 {
    (@size, @top) = (u16(rest.end), u32(rest.top))
  } else {
    @move_tail(above.end, rest.end + gap_size(above.top - rest.top))
    _ = @write_gap(rest.end, above.top - rest.top)
  }

  refused
}

fn Keys.whole(self) -> Rest { Rest { end: @size, top: @top } }

// Leaves out the highest key.
inline fn Keys.after(self, rest: Rest) -> Rest {
  var end = rest.end - 1, gap = Int(@bytes[end] & 0x7f), shift = 7
  while @bytes[end] >= 0x80 {
    end -= 1
    gap += Int(@bytes[end] & 0x7f) << shift
    shift += 7
  }

  Rest { end, top: rest.top - gap }
}

// Returns where the gap ends.
inline fn Keys.write_gap(edit self, start: Int, gap: Int) -> Int {
  size = gap_size(gap)
  for n in 0..size {
    @bytes[start + n] = u8((gap >> (7 * (size - 1 - n))) & 0x7f) | if n > 0 { 0x80 } else { 0 }
  }

  start + size
}

// Moves the bytes from `from` on, so that they start at `to`.
fn Keys.move_tail(edit self, from: Int, to: Int) {
  @bytes.copy_items(from, to, @size - from)
  @size = u16(@size + to - from)
}

fn gap_size(gap: Int) -> Int { (u64(gap).bit_width() + 6) / 7 }
