// A sorted set of numbers in a fixed count of bytes. Each is kept as the gap from the one below it,
// so close ones take a byte each, and most others two.
//
// A gap is up to three bytes that only skip ahead, and then one below 128 that ends at the key.
// What a byte adds doesn't depend on its neighbors, so a search can pass over eight at a time. The
// set is read from the top down, and high keys are the quickest to reach.

pub const key_limit = 1 << 22

// Adding a key never takes more than this. At worst it splits a two-byte gap into two of four.
const max_growth = 6

// How far each byte moves. The skips come in steps of 2^7, 2^13 and 2^18.
const distances = distance_table()

fn distance_table() -> [u32; 256] {
  var all = [u32(0); 256]
  for byte in 0..256 {
    all[byte] = u32(match byte {
      0..=127 => byte + 1
      128..=191 => (byte - 127) << 7
      192..=223 => (byte - 191) << 13
      else => (byte - 223) << 18
    })
  }

  all
}

pub type Key = Int where 0 <= it < key_limit

// `top` is one more than the highest key, or 0 if there's none.
pub type Keys<capacity> { bytes: [u8; capacity], pub readonly size: u16, pub readonly top: u32 }
  where size <= capacity and top <= key_limit

// The keys from some point down. They're in `bytes[..end]`, and `top` is as it is for a whole set.
type Rest { end: Int, top: Int }

pub fn Keys.new() -> Keys<capacity> { Keys { bytes: [0; capacity], size: 0, top: 0 } }

// Whether the bytes end at a key, and add up to `top`.
pub spec fn Keys.is_sound(self) -> Bool {
  @bytes[..@size].sum(byte => Int(distances[byte])) == @top
    and (@size == 0 or @bytes[@size - 1] < 128)
}

pub fn Keys.is_empty(self) -> Bool { @size == 0 }
pub fn Keys.has_room(self) -> Bool { Int(@size) + max_growth <= capacity }

// Returns false, and changes nothing, if the key is there already.
pub fn Keys.add(edit self, key: Key) -> Bool {
  require @has_room()

  if key >= @top {
    @size = u16(@write_gap(@size, key + 1 - @top))
    @top = u32(key + 1)
    return true
  }

  var above = @near(key), below = @after(above)
  while below.top > key { (above, below) = (below, @after(below)) }
  if above.top == key + 1 { return false }

  (lower, upper) = (key + 1 - below.top, above.top - key - 1)
  @move_tail(above.end, below.end + gap_size(lower) + gap_size(upper))
  _ = @write_gap(@write_gap(below.end, lower), upper)
  true
}

// Removes the highest key.
pub fn Keys.pop(edit self) -> Key? {
  if @is_empty() { return none }
  key = Int(@top) - 1
  rest = @after(@whole())
  (@size, @top) = (u16(rest.end), u32(rest.top))
  key
}

// The highest key below `limit`.
pub fn Keys.last_below(self, limit: Int) -> Key? {
  var rest = @near(limit)
  while rest.end > 0 and rest.top > limit { rest = @after(rest) }
  if rest.end > 0 { rest.top - 1 } else { none }
}

// Calls `visit` with each key in `from..to`, highest first.
pub inline fn Keys.each(self, from: Size, to: Size, visit: fn(Key)) {
  var rest = @near(to)
  while rest.top > from {
    if rest.top <= to { visit(rest.top - 1) }
    rest = @after(rest)
  }
}

// Removes the keys in `from..to`, highest first, and passes each to `accept`. If it returns false,
// that key is the last to be removed, and is returned.
pub inline fn Keys.drain(edit self, from: Size, to: Size, accept: fn(Key) -> Bool) -> Key? {
  var above = Rest { end: 0, top: 0 }, rest = @near(to)
  while rest.top > to { (above, rest) = (rest, @after(rest)) }

  var refused: Key? = none
  while rest.top > from and refused is none {
    if not accept(rest.top - 1) { refused = rest.top - 1 }
    rest = @after(rest)
  }

  if above.end == 0 {
    (@size, @top) = (u16(rest.end), u32(rest.top))
  } else {
    @move_tail(above.end, rest.end + gap_size(above.top - rest.top))
    _ = @write_gap(rest.end, above.top - rest.top)
  }

  refused
}

fn Keys.whole(self) -> Rest { Rest { end: @size, top: @top } }

// Leaves out most of the keys above `key`, but never the lowest of them.
inline fn Keys.near(self, key: Int) -> Rest {
  var end = Int(@size), top = Int(@top)
  while end >= 8 {
    var distance = 0
    for n in 0..8 { distance += distances[@bytes[end - 8 + n]] }
    if top - distance <= key { break }
    (end, top) = (end - 8, top - distance)
  }

  while end < @size and @bytes[end - 1] >= 128 {
    (end, top) = (end + 1, top + distances[@bytes[end]])
  }

  Rest { end, top }
}

// Leaves out the highest key.
inline fn Keys.after(self, rest: Rest) -> Rest {
  var end = rest.end - 1, top = rest.top - distances[@bytes[end]]
  while end > 0 and @bytes[end - 1] >= 128 {
    (end, top) = (end - 1, top - distances[@bytes[end - 1]])
  }

  Rest { end, top }
}

// Returns where the gap ends. A skip that isn't needed is written over by what follows it, which is
// quicker than a branch that's hard to predict.
inline fn Keys.write_gap(edit self, start: Int, gap: Int) -> Int {
  (far, middle, close) = skips(gap)
  var end = start
  @bytes[end] = u8(223 + far)
  end += Int(far > 0)
  @bytes[end] = u8(191 + middle)
  end += Int(middle > 0)
  @bytes[end] = u8(127 + close)
  end += Int(close > 0)
  @bytes[end] = u8((gap - 1) & 127)
  end + 1
}

// Moves the bytes from `from` on, so that they start at `to`.
fn Keys.move_tail(edit self, from: Int, to: Int) {
  @bytes.copy_items(from, to, @size - from)
  @size = u16(@size + to - from)
}

fn skips(gap: Int) -> (Int, Int, Int) {
  ((gap - 1) >> 18, ((gap - 1) >> 13) & 31, ((gap - 1) >> 7) & 63)
}

fn gap_size(gap: Int) -> Int {
  (far, middle, close) = skips(gap)
  1 + Int(far > 0) + Int(middle > 0) + Int(close > 0)
}
