// The spares as a set of keys.

part of spares

spec fn key_at(zone: Int, unit: Int) -> Int { key_limit - 1 - zone * 65_536 - unit }

spec fn is_place(key: Int) -> Bool {
  0 <= key < key_limit and (key_limit - 1 - key) % 65_536 <= max_units
}

spec fn is_among(front: [u32], count: Int, key: Int) -> Bool {
  any n in 0..min(count, front.size) { front[n] == key }
}

spec fn are_distinct(front: [u32], count: Int) -> Bool {
  every j in 0..min(count, front.size) {
    every i in 0..j { front[i] != front[j] }
  }
}

spec fn holds(front: [u32], count: Int, rest: Keys<capacity>, key: Int) -> Bool {
  is_among(front, count, key) or rest.has(key)
}

spec fn Spares.has_key(self, key: Int) -> Bool { holds(@front, @count, @rest, key) }

spec fn Spares.has_added(self, before: Spares, key: Int, added: Added) -> Bool {
  (if added is :no_room {
    @is_full() and self == before
  } else {
    before.has_key(key) == (added is :duplicate)
  })
    and every other: Int {
      @has_key(other) == (before.has_key(other) or (other == key and added is :added))
    }
}
