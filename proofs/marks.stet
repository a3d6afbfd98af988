// What the bits of a set's words say about its positions.

part of marks

proof fn word_of(set: Marks, index: Int) {
  require 0 <= index < word_count
  claim every at: Int {
    if index * 64 <= at < index * 64 + 64 {
      set.contains(at) == has_bit(set.words[index], at - index * 64)
    }
  }
}

proof fn one_word_changed(before: Marks, after: Marks, index: Int) {
  require 0 <= index < word_count
  require every other in 0..word_count {
    other == index or before.words[other] == after.words[other]
  }

  claim every at: Int {
    if index * 64 <= at < index * 64 + 64 {
      before.contains(at) == has_bit(before.words[index], at - index * 64)
        and after.contains(at) == has_bit(after.words[index], at - index * 64)
    } else {
      after.contains(at) == before.contains(at)
    }
  }
}

proof fn lowest_bit(word: u64) {
  spec lowest = word.trailing_zeros()
  claim every k in 0..64 { k >= lowest or not has_bit(word, k) }
  claim (word != 0) == has_bit(word, lowest) and (word == 0) == (lowest == 64)
  claim if word != 0 {
    every k in 0..64 {
      has_bit(word & (word - 1), k) == (has_bit(word, k) and k != lowest)
    }
  }
}

proof fn highest_bit(word: u64) {
  claim every k in 0..64 { k < word.bit_width() or not has_bit(word, k) }
  claim (word != 0) == has_bit(word, word.bit_width() - 1)
    and (word == 0) == (word.bit_width() == 0)
}
