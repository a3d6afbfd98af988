// Power cuts, for other tests to use. A run is recorded once, and then replayed up to any of its
// writes. A cut during a read leaves the chip as one just before the next write does.

import random
import ./bus { Bus }
import ./chip { Chip }
import ./recorder { Write }

pub fn chip_with(memory: [u8]) -> Chip {
  var chip = Chip.new(memory.size)
  with Bus = edit chip { Bus.write(0, memory) }
  chip
}

// What a write leaves when it's cut.
pub type Junk = old_bytes | new_bytes | half_written | zeros | ones | noise

// The chip, after all the writes before `at` and a cut in that one, if there is one.
pub fn after_cut(take chip: Chip, writes: [Write], at: Int, junk: Junk) -> Chip {
  with Bus = edit chip {
    for write in writes[..at] { Bus.write(write.address, write.bytes) }
    if writes.get(at) is some(cut) { Bus.write(cut.address, junk.left_by(cut.bytes, seed: at)) }
  }

  chip
}

fn Junk.left_by(self, bytes: [u8], seed: Int) -> List<u8> {
  var rng = random.new(u64(seed))
  match self {
    :old_bytes => []
    :new_bytes => copy bytes
    :half_written => copy bytes[..bytes.size / 2]
    :zeros => bytes.map(_ => u8(0))
    :ones => bytes.map(_ => u8(0xff))
    :noise => bytes.map(_ => u8(rng.below(256)))
  }
}
