// The wire to the external memory chip, and what using it costs.

pub module

// The place of a byte on the chip.
pub type Address = Int where 0 <= it < 1 << 32

// Each call is one transfer, and pays the wire's setup cost however few bytes it moves.
pub port Bus {
  read(address: Address, edit into: [u8])
  write(address: Address, bytes: [u8])
}

// What crossed the wire.
pub data Cost { reads: Size = 0, writes: Size = 0, bytes: Size = 0 }

pub fn Cost.transfers(self) -> Int { @reads + @writes }

// The time on a wire where starting a transfer takes as long as moving `setup` bytes, measured in
// the time that one byte takes.
pub fn Cost.byte_times(self, setup: Size) -> i128 { i128(@transfers()) * setup + @bytes }

pub fn Cost.add(edit self, other: Cost) {
  @reads = total(@reads, other.reads)
  @writes = total(@writes, other.writes)
  @bytes = total(@bytes, other.bytes)
}

// Whether the counts grew by exactly the transfers of the function whose claim this is in.
pub spec fn counted(before: Cost, after: Cost) -> Bool {
  after.reads == before.reads + Bus.read.calls.size
    and after.writes == before.writes + Bus.write.calls.size
}

fn total(a: Size, b: Size) -> Size { Size.of(a + b) else panic("a cost is never over 2^56") }
