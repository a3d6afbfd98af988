// A simulated memory chip on the far end of the wire.

pub module

import ./bus { Address, Bus, Cost }

// `traffic` adds up every transfer so far. A transfer past the end of the chip panics.
pub type Chip { pub readonly memory: List<u8>, pub readonly traffic: Cost }

// Like a real chip that has just been switched on, it starts out full of junk.
pub fn Chip.new(size: Size) -> Chip {
  Chip { memory: List.filled_by(size, at => u8.wrap(at *% 167 +% (at >> 8))), traffic: Cost {} }
}

pub Chip is Bus {
  fn read(edit self, address: Address, edit into: [u8]) {
    into.copy_from(@memory[address..address + into.size])
    @traffic.add(Cost { reads: 1, bytes: into.size })
  }

  fn write(edit self, address: Address, bytes: [u8]) {
    @memory[address..address + bytes.size].copy_from(bytes)
    @traffic.add(Cost { writes: 1, bytes: bytes.size })
  }
}
