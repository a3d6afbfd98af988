// The heap's end of the bus. All of its transfers start here, so that they're all counted.

import ./bus { Address, Bus, Cost, counted }

// The counts are for one call, and are narrower than a Cost's to save room.
pub type Wire { reads: u32, writes: u32, bytes: u32 }

pub fn Wire.new() -> Wire { Wire { reads: 0, writes: 0, bytes: 0 } }

pub fn Wire.cost(self) -> Cost { Cost { reads: @reads, writes: @writes, bytes: @bytes } }

pub fn Wire.read(edit self, address: Address, edit into: [u8]) {
  claim counted((old self).cost(), @cost())

  Bus.read(address, edit into)
  (@reads, @bytes) = (total(@reads, 1), total(@bytes, into.size))
}

pub fn Wire.write(edit self, address: Address, bytes: [u8]) {
  claim counted((old self).cost(), @cost())

  Bus.write(address, bytes)
  (@writes, @bytes) = (total(@writes, 1), total(@bytes, bytes.size))
}

// All of the records in the largest heap come to about 1 MiB.
fn total(count: u32, more: Size) -> u32 {
  u32.of(count + more) else panic("one call never moves 4 GiB")
}
