// What the bits of a set's words say about its positions.

part of positions

proof fn word_of(set: PositionSet, index: Int) {
  require 0 <= index < word_count
  claim every at: Int {
    if index * 64 <= at < index * 64 + 64 {
      set.contains(at) == has_bit(set.words[index], at - index * 64)
    }
  }
}

proof fn one_word_changed(before: PositionSet, after: PositionSet, index: Int) {
  require 0 <= index < word_count
  require every other in 0..word_count {
    other == index or before.words[other] == after.words[other]
  }

  claim every at: Int {
    if index * 64 <= at < index * 64 + 64 {
      before.contains(at) == has_bit(before.words[index], at - index * 64)
        and after.contains(at) == has_bit(after.words[index], at - index * 64)
    } else {
      after.contains(at) == before.contains(at)
    }
  }
}

proof fn lowest_bit(word: u64) {
  spec lowest = word.trailing_zeros()
  claim every k in 0..64 { k >= lowest or not has_bit(word, k) }
  claim (word != 0) == has_bit(word, lowest) and (word == 0) == (lowest == 64)
  claim if word != 0 {
    every k in 0..64 {
      has_bit(word & (word - 1), k) == (has_bit(word, k) and k != lowest)
    }
  }
}

proof fn highest_bit(word: u64) {
  claim every k in 0..64 { k < word.bit_width() or not has_bit(word, k) }
  claim (word != 0) == has_bit(word, word.bit_width() - 1)
    and (word == 0) == (word.bit_width() == 0)
}

proof fn ranks_rise(set: PositionSet) {
  claim every low: Int {
    every high: Int {
      not low < high or set.rank(low) + Int(set.contains(low)) <= set.rank(high)
    }
  }
}

proof fn ranks_in_word(set: PositionSet, index: Int) {
  require 0 <= index < word_count

  spec word = set.words[index]
  claim every k in 0..=64 {
    set.rank(index * 64 + k) == set.rank(index * 64) + (word & bits_below(k)).count_ones()
  }

  claim set.rank(index * 64 + 64) == set.rank(index * 64) + word.count_ones()

  prove every k in 0..=64 {
    set.rank(index * 64 + k) == set.rank(index * 64) + (word & bits_below(k)).count_ones()
  } by {
    rank_in_word(set, index, k)
  }
}

proof fn rank_in_word(set: PositionSet, index: Int, k: Int) {
  require 0 <= index < word_count and 0 <= k <= 64
  claim set.rank(index * 64 + k)
    == set.rank(index * 64) + (set.words[index] & bits_below(k)).count_ones()
  decreases k

  if k > 0 {
    rank_in_word(set, index, k - 1)
    one_more_bit(set.words[index], k - 1)
  }
}

proof fn one_more_bit(word: u64, k: Int) {
  require 0 <= k < 64
  claim (word & bits_below(k + 1)).count_ones()
    == (word & bits_below(k)).count_ones() + Int(has_bit(word, k))
}

proof fn ranks_in_full_word(set: PositionSet, index: Int) {
  require 0 <= index < word_count and set.words[index] == u64.max_value()
  claim every at: Int {
    if index * 64 <= at <= index * 64 + 64 {
      set.rank(at) == set.rank(index * 64) + at - index * 64
    }
  }

  word_of(set, index)
}

proof fn no_ranks_between(
  ranks: PositionSet,
  part: PositionSet,
  all: PositionSet,
  from: Int,
  to: Int,
) {
  require from <= to and ranks.has_ranks(part, all, from)
  require every at: Int {
    not (from <= at < to and part.contains(at) and all.contains(at))
  }

  claim ranks.has_ranks(part, all, to)

  ranks_rise(all)
}

// Whether `word` has the bits of the set's word whose ranks are at least `first`.
spec fn PositionSet.is_word_from(self, index: Int, first: Int, word: u64) -> Bool {
  every k in 0..64 {
    has_bit(word, k) == (@contains(index * 64 + k) and @rank(index * 64 + k) >= first)
  }
}

proof fn lowest_has_rank(set: PositionSet, index: Int, first: Int, word: u64) {
  require 0 <= index < word_count and set.is_word_from(index, first, word)
  require set.rank(index * 64) <= first < set.rank(index * 64 + 64)

  spec lowest = index * 64 + word.trailing_zeros()
  claim word != 0 and set.contains(lowest) and set.rank(lowest) == first
  claim set.is_word_from(index, first + 1, word & (word - 1))
  claim every k in 0..64 {
    has_bit(word & ~(word - 1), k) == (k == word.trailing_zeros())
  }

  lowest_bit(word)
  ranks_rise(set)
  prove every at in index * 64..lowest + 1 { set.rank(at) <= first }
}

// Whether `word` has the positions of the set's word from `from` on.
spec fn PositionSet.is_rest_of_word(self, index: Int, from: Int, word: u64) -> Bool {
  index * 64 <= from <= index * 64 + 64 and every k in 0..64 {
    has_bit(word, k) == (index * 64 + k >= from and @contains(index * 64 + k))
  }
}

proof fn next_in_word(set: PositionSet, index: Int, from: Int, word: u64) {
  require set.is_rest_of_word(index, from, word)

  spec at = index * 64 + word.trailing_zeros()
  claim from <= at and set.is_clear(from, at)
  claim if word == 0 {
    at == index * 64 + 64
  } else {
    set.contains(at) and set.is_rest_of_word(index, at + 1, word & (word - 1))
  }

  lowest_bit(word)
}

// Whether this has the other set's positions below `end`, and no more.
spec fn PositionSet.is_same_below(self, other: PositionSet, end: Int) -> Bool {
  every at: Int { @contains(at) == (other.contains(at) and at < end) }
}

proof fn same_positions(a: PositionSet, b: PositionSet) {
  claim if a.is_same_below(b, page_units) { a == b }

  if a.is_same_below(b, page_units) {
    prove every index in 0..word_count { a.words[index] == b.words[index] } by {
      same_word(a.words[index], b.words[index])
    }
  }
}

proof fn same_word(a: u64, b: u64) {
  require every k in 0..64 { has_bit(a, k) == has_bit(b, k) }
  claim a == b by bits
}

// A set that fits a page has no more members than the page has units.
pub proof fn few_ranks(set: PositionSet, units: Edge) {
  require set.is_clear(units, page_units)
  claim set.rank(page_units) <= units

  prove set.end_below(page_units) <= units
}
