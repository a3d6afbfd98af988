// What the bytes of a set of keys mean, and why each edit keeps that meaning.

part of keys

// How far these bytes move, all together.
spec fn span(bytes: [u8]) -> Int {
  claim result >= bytes.size

  bytes.sum(byte => Int(distances[byte]))
}

spec fn is_whole(bytes: [u8]) -> Bool { bytes.size == 0 or bytes[bytes.size - 1] < 128 }

// Whether one of these bytes ends at the key.
spec fn lists(bytes: [u8], key: Int) -> Bool {
  claim if result { 0 <= key < span(bytes) }

  last = bytes.last() else return false
  (last < 128 and key == span(bytes) - 1) or lists(bytes[..bytes.size - 1], key)
}

spec fn gap_bytes(gap: Gap) -> [u8] {
  (far, middle, close) = skips(gap)
  skip(223, far) + skip(191, middle) + skip(127, close) + [u8((gap - 1) & 127)]
}

spec fn skip(base: Int, count: Int) -> [u8] {
  require 0 <= base and base + count < 256

  if count > 0 { [u8(base + count)] } else { [] }
}

spec fn Keys.is_rest(self, rest: Rest) -> Bool {
  0 <= rest.end <= @size
    and 0 <= rest.top <= @top
    and is_whole(@bytes[..rest.end])
    and span(@bytes[..rest.end]) == rest.top
    and (rest.top == 0 or @has(rest.top - 1))
}

// Whether `below` has all of the keys of `above` but the highest.
spec fn Keys.is_next(self, above: Rest, below: Rest) -> Bool {
  below.end < above.end and below.top < above.top and @has_none(below.top, above.top - 1)
}

proof fn joined(low: [u8], high: [u8]) {
  claim span(low + high) == span(low) + span(high)
  claim every key: Int {
    lists(low + high, key) == (lists(low, key) or lists(high, key - span(low)))
  }
}

proof fn gap_has_one_key(gap: Gap) {
  claim gap_bytes(gap).size == gap_size(gap) and is_whole(gap_bytes(gap))
  claim span(gap_bytes(gap)) == gap
  claim every key: Int { lists(gap_bytes(gap), key) == (key == gap - 1) }

  (far, middle, close) = skips(gap)
  (first, second, third) = (skip(223, far), skip(191, middle), skip(127, close))
  last = u8((gap - 1) & 127)
  prove gap - 1 == (far << 18) + (middle << 13) + (close << 7) + last
  prove span(first) == far << 18 and is_silent(first)
  prove span(second) == middle << 13 and is_silent(second)
  prove span(third) == close << 7 and is_silent(third) by { one_byte(u8(127 + close)) }
  one_byte(last)
  joined(first, second)
  joined(first + second, third)
}

spec fn is_silent(bytes: [u8]) -> Bool {
  every key: Int { not lists(bytes, key) }
}

proof fn one_byte(byte: u8) {
  claim span([byte]) == distances[byte]
  claim distances[byte] == match Int(byte) {
    0..=127 => byte + 1
    128..=191 => (byte - 127) << 7
    192..=223 => (byte - 191) << 13
    else => (byte - 223) << 18
  }

  claim every key: Int { lists([byte], key) == (byte < 128 and key == byte) }
}

// The keys in the first `end` bytes are exactly those that are below their span.
proof fn split_at(bytes: [u8], end: Int) {
  require 0 <= end <= bytes.size
  claim span(bytes) == span(bytes[..end]) + span(bytes[end..])
  claim every key: Int {
    lists(bytes[..end], key) == (lists(bytes, key) and key < span(bytes[..end]))
  }

  claim every key: Int {
    if key >= span(bytes[..end]) {
      lists(bytes, key) == lists(bytes[end..], key - span(bytes[..end]))
    }
  }
}

// Replaces `bytes[from..to]` with others that move just as far.
proof fn spliced(bytes: [u8], from: Int, to: Int, middle: [u8]) {
  require 0 <= from <= to <= bytes.size
  require span(middle) == span(bytes[..to]) - span(bytes[..from])

  spec edited = bytes[..from] + middle + bytes[to..]
  claim span(edited) == span(bytes)
  claim every key: Int {
    lists(edited, key)
      == if span(bytes[..from]) <= key < span(bytes[..to]) {
        lists(middle, key - span(bytes[..from]))
      } else {
        lists(bytes, key)
      }
  }

  split_at(bytes, from)
  split_at(bytes, to)
  joined(bytes[..from], middle)
  joined(bytes[..from] + middle, bytes[to..])
}

// No bytes that end at a key are shorter than one gap that moves as far. So a removal needs no
// room.
proof fn one_gap_is_shortest(bytes: [u8]) {
  require bytes.size > 0 and is_whole(bytes) and span(bytes) <= key_limit
  claim gap_size(span(bytes)) <= bytes.size
  decreases bytes.size

  if bytes.size > 1 {
    one_gap_is_shortest(bytes[1..])
    one_more_byte(span(bytes[1..]), bytes[0])
  }
}

proof fn one_more_byte(gap: Gap, byte: u8) {
  require gap + distances[byte] <= key_limit
  claim gap_size(gap + distances[byte]) <= gap_size(gap) + 1
}
