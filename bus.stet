// The wire to the external memory chip, and what using it costs.

pub module

// The place of a byte on the chip.
pub type Address = Int where 0 <= it < 1 << 32

// Each call is one transfer, and pays the wire's setup cost however few bytes it moves.
pub port Bus {
  read(address: Address, edit into: [u8])
  write(address: Address, bytes: [u8])
}

// What crossed the wire.
pub data Cost { reads: Int = 0, writes: Int = 0, bytes: Int = 0 }

pub fn Cost.transfers(self) -> Int { @reads + @writes }

// The time on a wire where starting a transfer takes as long as moving `setup` bytes, measured in
// the time that one byte takes.
pub fn Cost.byte_times(self, setup: Size) -> Int { @transfers() * setup + @bytes }

pub fn Cost.add(edit self, other: Cost) {
  @reads += other.reads
  @writes += other.writes
  @bytes += other.bytes
}
