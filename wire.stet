// The heap's end of the bus. All of its transfers start here, so that they're all counted.

import ./bus { Address, Bus, Cost, counted }

pub type Wire { pub readonly cost: Cost }

pub fn Wire.new() -> Wire { Wire { cost: Cost {} } }

pub fn Wire.reset_cost(edit self) { @cost = Cost {} }

pub fn Wire.read(edit self, address: Address, edit into: [u8]) {
  claim counted(old @cost, @cost)

  Bus.read(address, edit into)
  @cost.add(Cost { reads: 1, bytes: into.size })
}

pub fn Wire.write(edit self, address: Address, bytes: [u8]) {
  claim counted(old @cost, @cost)

  Bus.write(address, bytes)
  @cost.add(Cost { writes: 1, bytes: bytes.size })
}
