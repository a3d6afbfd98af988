import random

fn Keys.list(self) -> List<Int> {
  var all = List<Int>()
  @each(0, key_limit, key => all.push(key))
  all.reversed()
}

test "close keys take a byte each, and come out highest first" {
  var keys = Keys<16>.new()
  for key in [90, 40, 0, 17, 200] { expect keys.add(key) }
  expect not keys.add(each(0, 40, 200)) and keys.size == 5
  expect List.filled_by(6, _ => keys.pop()) == [200, 90, 40, 17, 0, none]
}

test "only the keys that a cursor has passed are removed" {
  var keys = Keys<16>.new()
  for key in [1, 2, 3, 4, 5, 6] { expect keys.add(key) }
  var cursor = keys.cursor(6)
  for key in [5, 4] {
    expect cursor.key() == key
    keys.advance(edit cursor)
  }

  keys.remove_passed(cursor)
  expect keys.list() == [1, 2, 3, 6]
}

test "it behaves like a sorted list, even when it's full" (seed: u32) {
  var rng = random.new(seed), keys = Keys<24>.new(), model = List<Int>()
  limit = [30, 3000, 300_000, key_limit][rng.below(4)]
  for _ in 0..100 {
    (key, to) = ([rng.below(limit), limit - 1][rng.below(10) / 9], rng.below(limit + 1))
    if keys.has_room() and rng.chance(0.8) {
      expect keys.add(key) == not model.has(key)
      model.push_unique(key)
      model.sort()
    } else if rng.chance(0.5) {
      expect keys.pop() == model.pop()
    } else {
      var seen = List<Int>(), drained = List<Int>()
      keys.each(key, to, other => seen.push(other))
      var cursor = keys.cursor(to)
      while cursor.key() >= key {
        drained.push(cursor.key())
        keys.advance(edit cursor)
      }

      keys.remove(key, to)
      expect seen == drained and seen.reversed() == model.filter(other => key <= other < to)
      model.retain(other => not key <= other < to)
    }

    expect keys.list() == model and keys.is_empty() == model.is_empty()
    expect keys.last_below(to) == model.filter(other => other < to).max()
  }
}

test "a set with room can take a key that splits a short gap into two long ones" {
  var keys = Keys<8>.new()
  expect keys.add(1 << 20) and keys.size == 2 and keys.has_room()
  expect keys.add(300_000) and keys.size == 8
  expect keys.list() == [300_000, 1 << 20]
}
