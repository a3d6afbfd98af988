// A sorted set of numbers in a fixed count of bytes. Each is kept as the gap from the one below it,
// so close ones take a byte each, and most others two.
//
// A gap is up to three bytes that only skip ahead, and then one below 128 that ends at the key.
// What a byte adds doesn't depend on its neighbors, so a search can pass over eight at a time. The
// set is read from the top down, and high keys are the quickest to reach.

must only panic explicitly

part proofs/keys

pub const key_limit = 1 << 22

// Adding a key never takes more than this. At worst it splits a two-byte gap into two of four.
const max_growth = 6

// How far each byte moves. The skips come in steps of 2^7, 2^13 and 2^18.
const distances = distance_table()

fn distance_table() -> [u32; 256] {
  var all = [u32(0); 256]
  for byte in 0..256 {
    all[byte] = u32(match byte {
      0..=127 => byte + 1
      128..=191 => (byte - 127) << 7
      192..=223 => (byte - 191) << 13
      else => (byte - 223) << 18
    })
  }

  all
}

pub type Key = Int where 0 <= it < key_limit

type Gap = Int where 1 <= it <= key_limit

// `top` is one more than the highest key, or 0 if there's none.
pub type Keys<capacity> { bytes: [u8; capacity], pub readonly size: u16, pub readonly top: u32 }
  where size <= capacity and top <= key_limit
  claim is_whole(@bytes[..@size]) and span(@bytes[..@size]) == @top

// The keys from some point down. They're in `bytes[..end]`, and `top` is as it is for a whole set.
type Rest { end: Int, top: Int }

pub spec fn Keys.has(self, key: Int) -> Bool {
  opaque

  claim if result { 0 <= key < @top }
  claim if @top > 0 and key == @top - 1 { result }

  lists(@bytes[..@size], key)
}

pub fn Keys.new() -> Keys<capacity> {
  claim result.top == 0 and result.size == 0

  Keys { bytes: [0; capacity], size: 0, top: 0 }
}

pub fn Keys.is_empty(self) -> Bool {
  claim result == (@top == 0)

  @size == 0
}

pub fn Keys.has_room(self) -> Bool { Int(@size) + max_growth <= capacity }

// Returns false, and changes nothing, if the key is there already.
pub fn Keys.add(edit self, key: Key) -> Bool {
  require @has_room()
  claim result == not (old self).has(key)
  claim every other: Int { @has(other) == ((old self).has(other) or other == key) }
  claim @top == max(old @top, key + 1) and @size <= old @size + max_growth

  if key >= @top {
    @append(key)
    return true
  }

  var above = @near(key), below = @after(above)
  while below.top > key {
    // These are neighbors, and the key's place isn't above them.
    invariant @is_rest(above) and @is_rest(below) and @is_next(above, below) and above.top > key
    decreases below.end

    (above, below) = (below, @after(below))
  }

  if above.top == key + 1 { return false }
  @insert_between(below, above, key)
  true
}

inline fn Keys.append(edit self, key: Key) {
  proved require @has_room() and key >= @top
  claim @top == key + 1 and @size <= old @size + 4
  claim every other: Int { @has(other) == ((old self).has(other) or other == key) }

  spec before = @bytes[..@size]
  gap = key + 1 - @top
  proof gap_has_one_key(gap)
  proof joined(before, gap_bytes(gap))
  @size = u16(write_gap(edit @bytes, @size, gap))
  @top = u32(key + 1)
}

// Splits the gap at the top of `above` in two.
inline fn Keys.insert_between(edit self, below: Rest, above: Rest, key: Key) {
  proved require @has_room() and @is_rest(below) and @is_rest(above) and @is_next(above, below)
  proved require below.top <= key < above.top - 1
  claim @top == old @top and @size <= old @size + max_growth
  claim every other: Int { @has(other) == ((old self).has(other) or other == key) }

  (lower, upper) = (key + 1 - below.top, above.top - key - 1)
  spec before = @bytes[..@size]
  spec gaps = gap_bytes(lower) + gap_bytes(upper)
  proof {
    gap_has_one_key(lower)
    gap_has_one_key(upper)
    joined(gap_bytes(lower), gap_bytes(upper))
    spliced(before, below.end, above.end, gaps)
  }

  prove if above.end == below.end + 1 { lower + upper <= 128 } by { one_byte(before[below.end]) }

  end = below.end + gap_size(lower) + gap_size(upper)
  @bytes.copy_items(above.end, end, @size - above.end)
  middle = write_gap(edit @bytes, below.end, lower)
  _ = write_gap(edit @bytes, middle, upper)
  @size = u16(@size + end - above.end)
  prove @bytes[..@size] == before[..below.end] + gaps + before[above.end..]
}

// Removes the highest key.
pub fn Keys.pop(edit self) -> Key? {
  claim if result is some(key) { key == old @top - 1 } else { old @top == 0 }
  claim every other: Int {
    @has(other) == ((old self).has(other) and other != old @top - 1)
  }

  if @is_empty() { return none }
  key = Int(@top) - 1
  @keep(@after(@whole()))
  key
}

// The highest key below `limit`.
pub fn Keys.last_below(self, limit: Size) -> Key? {
  claim if result is some(key) { key < limit and @has(key) }
  claim @has_none((result else -1) + 1, limit)

  rest = @below(limit)
  if rest.top > 0 { rest.top - 1 } else { none }
}

// Calls `visit` with each key in `from..to`, highest first.
pub inline fn Keys.each(self, from: Size, to: Size, visit: fn(Int)) {
  var rest = @below(to)
  while rest.top > from {
    invariant @is_rest(rest) and rest.top <= to
    decreases rest.end

    visit(rest.top - 1)
    rest = @after(rest)
  }
}

// Goes down the keys that are below `limit`, so that those it has passed can be removed together.
pub type Cursor { pub readonly limit: Size, above: Rest, rest: Rest }
  where 0 <= rest.top <= key_limit

// The next key, or -1 if there are no more.
pub fn Cursor.key(self) -> Int { @rest.top - 1 }

pub spec fn Keys.has_cursor(self, cursor: Cursor) -> Bool {
  opaque

  claim if result {
    cursor.key() < cursor.limit and (cursor.key() < 0 or @has(cursor.key()))
  }

  (limit, above, rest) = (cursor.limit, cursor.above, cursor.rest)
  @is_rest(rest)
    and rest.top <= limit
    and if above.end == 0 {
      @top <= limit
    } else {
      @is_rest(above)
        and rest.end < above.end
        and above.top > limit
        and @has_none(limit, above.top - 1)
    }
}

pub inline fn Keys.cursor(self, limit: Size) -> Cursor {
  claim @has_cursor(result) and result.limit == limit and @has_none(result.key() + 1, limit)

  var above = Rest { end: 0, top: 0 }, rest = @near(limit)
  while rest.top > limit {
    decreases rest.end

    (above, rest) = (rest, @after(rest))
  }

  Cursor { limit, above, rest }
}

pub inline fn Keys.advance(self, edit cursor: Cursor) {
  proved require @has_cursor(cursor) and cursor.key() >= 0
  claim @has_cursor(cursor) and cursor.key() < (old cursor).key()
  claim @has_none(cursor.key() + 1, (old cursor).key())

  cursor.rest = @after(cursor.rest)
}

pub inline fn Keys.remove_passed(edit self, cursor: Cursor) {
  proved require @has_cursor(cursor)
  claim every key: Int {
    @has(key) == ((old self).has(key) and not cursor.key() < key < cursor.limit)
  }

  if cursor.above.end == 0 {
    @keep(cursor.rest)
  } else {
    @remove_between(cursor.rest, cursor.above)
  }
}

pub inline fn Keys.remove(edit self, from: Size, to: Size) {
  claim every key: Int { @has(key) == ((old self).has(key) and not from <= key < to) }

  var cursor = @cursor(to)
  while cursor.key() >= from {
    decreases cursor.key() + 1

    @advance(edit cursor)
  }

  @remove_passed(cursor)
}

// Removes the keys above these.
inline fn Keys.keep(edit self, rest: Rest) {
  proved require @is_rest(rest)
  claim @top == rest.top
  claim every key: Int { @has(key) == ((old self).has(key) and key < rest.top) }

  proof split_at(@bytes[..@size], rest.end)
  (@size, @top) = (u16(rest.end), u32(rest.top))
}

// Removes the keys of `above` that aren't in `below`, apart from the highest.
inline fn Keys.remove_between(edit self, below: Rest, above: Rest) {
  proved require @is_rest(below) and @is_rest(above) and below.end < above.end
  claim every key: Int {
    @has(key) == ((old self).has(key) and not below.top <= key < above.top - 1)
  }

  gap = above.top - below.top
  spec before = @bytes[..@size]
  proof {
    gap_has_one_key(gap)
    split_at(before[..above.end], below.end)
    one_gap_is_shortest(before[below.end..above.end])
    spliced(before, below.end, above.end, gap_bytes(gap))
  }

  end = below.end + gap_size(gap)
  @bytes.copy_items(above.end, end, @size - above.end)
  _ = write_gap(edit @bytes, below.end, gap)
  @size = u16(@size + end - above.end)
  prove @bytes[..@size] == before[..below.end] + gap_bytes(gap) + before[above.end..]
}

fn Keys.whole(self) -> Rest { Rest { end: @size, top: @top } }

// The keys below `limit`.
inline fn Keys.below(self, limit: Size) -> Rest {
  claim @is_rest(result) and result.top <= limit and @has_none(result.top, limit)

  var rest = @near(limit)
  while rest.top > limit {
    decreases rest.end

    rest = @after(rest)
  }

  rest
}

// Leaves out most of the keys above `key`, but never the lowest of them.
inline fn Keys.near(self, key: Size) -> Rest {
  claim @is_rest(result) and (result.top > key or result.top == @top)

  var end = Int(@size), top = Int(@top)
  while end >= 8 {
    invariant 0 <= end <= @size and top == span(@bytes[..end]) and (top > key or end == @size)

    var distance = 0
    for n in 0..8 {
      invariant distance == span(@bytes[..end - 8 + n]) - span(@bytes[..end - 8])

      distance += distances[@bytes[end - 8 + n]]
    }

    if top - distance <= key { break }
    (end, top) = (end - 8, top - distance)
  }

  while end < @size and @bytes[end - 1] >= 128 {
    invariant 0 <= end <= @size and top == span(@bytes[..end]) and (top > key or end == @size)

    (end, top) = (end + 1, top + distances[@bytes[end]])
  }

  proof split_at(@bytes[..@size], end)
  Rest { end, top }
}

// Leaves out the highest key.
inline fn Keys.after(self, rest: Rest) -> Rest {
  proved require @is_rest(rest) and rest.top > 0
  claim @is_rest(result) and @is_next(rest, result)

  var end = rest.end - 1, top = rest.top - distances[@bytes[end]]
  while end > 0 and @bytes[end - 1] >= 128 {
    invariant 0 <= end < rest.end and top == span(@bytes[..end])
    invariant every at in end..rest.end - 1 { @bytes[at] >= 128 }

    (end, top) = (end - 1, top - distances[@bytes[end - 1]])
  }

  proof split_at(@bytes[..@size], end)

  Rest { end, top }
}

// Returns where the gap ends. A skip that isn't needed is written over by what follows it, which is
// quicker than a branch that's hard to predict.
inline fn write_gap(edit bytes: [u8], start: Int, gap: Gap) -> Int {
  proved require 0 <= start and start + gap_size(gap) <= bytes.size
  claim result == start + gap_size(gap)
  claim bytes == (old bytes)[..start] + gap_bytes(gap) + (old bytes)[result..]

  (far, middle, close) = skips(gap)
  var end = start
  bytes[end] = u8(223 + far)
  end += Int(far > 0)
  bytes[end] = u8(191 + middle)
  end += Int(middle > 0)
  bytes[end] = u8(127 + close)
  end += Int(close > 0)
  bytes[end] = u8((gap - 1) & 127)
  end + 1
}

fn skips(gap: Gap) -> (Int, Int, Int) {
  ((gap - 1) >> 18, ((gap - 1) >> 13) & 31, ((gap - 1) >> 7) & 63)
}

fn gap_size(gap: Gap) -> Int {
  (far, middle, close) = skips(gap)
  1 + Int(far > 0) + Int(middle > 0) + Int(close > 0)
}

// Whether there's no key in `from..to`.
pub spec fn Keys.has_none(self, from: Int, to: Int) -> Bool {
  every key: Int { not (from <= key < to and @has(key)) }
}
