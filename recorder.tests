// A bus that lists its transfers and passes them on, for other tests to use.

import ./bus { Address, Bus, Cost }

pub data Read { address: Address, size: Size }
pub data Write { address: Address, bytes: List<u8> }
pub data Recorder { reads: List<Read> = [], writes: List<Write> = [] }

pub Recorder is Bus {
  fn read(edit self, address: Address, edit into: [u8]) {
    @reads.push(Read { address, size: into.size })
    Bus.read(address, edit into)
  }

  fn write(edit self, address: Address, bytes: [u8]) {
    @writes.push(Write { address, bytes })
    Bus.write(address, bytes)
  }
}

pub fn Recorder.cost(self) -> Cost {
  bytes = @reads.sum(read => read.size) + @writes.sum(write => write.bytes.size)
  Cost { reads: @reads.size, writes: @writes.size, bytes }
}

// Whether every transfer kept to the bytes in `from..to`.
pub fn Recorder.is_within(self, from: Int, to: Int) -> Bool {
  @reads.all(read => from <= read.address and read.address + read.size <= to)
    and @writes.all(write => from <= write.address and write.address + write.bytes.size <= to)
}
