// What the chip should hold, going by what has crossed the wire. Only proofs use this.

pub spec type Memory { bytes: SpecMap<Int, u8> }

pub spec fn Memory.unknown() -> Memory { Memory { bytes: SpecMap<Int, u8>() } }

// This is none for an address that has never been read or written.
pub spec fn Memory.at(self, address: Int) -> u8? { @bytes.get(address) }

pub spec fn Memory.with_bytes(self, start: Int, bytes: [u8]) -> Memory {
  opaque

  require 0 <= start and start + bytes.size < 1 << 60

  decreases bytes.size
  claim every address: Int {
    result.at(address)
      == if start <= address < start + bytes.size {
        some(bytes[address - start])
      } else {
        @at(address)
      }
  }

  last = bytes.last() else return self
  rest = @with_bytes(start, bytes[..bytes.size - 1])
  Memory { bytes: rest.bytes.with_entry(start + bytes.size - 1, last) }
}

pub spec fn Memory.holds(self, start: Int, bytes: [u8]) -> Bool {
  every address in start..start + bytes.size { @at(address) == bytes[address - start] }
}

// Whether a sound chip could return these bytes.
pub spec fn Memory.allows(self, start: Int, bytes: [u8]) -> Bool {
  every address in start..start + bytes.size {
    @at(address) is none or @at(address) == bytes[address - start]
  }
}

// Whether each byte in `from..to` that was known is still the same.
pub spec fn Memory.keeps(self, before: Memory, from: Int, to: Int) -> Bool {
  every address: Int {
    not from <= address < to or before.at(address) is none or @at(address) == before.at(address)
  }
}

pub spec fn Memory.keeps_outside(self, before: Memory, from: Int, to: Int) -> Bool {
  every address: Int {
    from <= address < to or before.at(address) is none or @at(address) == before.at(address)
  }
}

// Whether this is what a write to those bytes could leave, even if it's cut.
pub spec fn Memory.is_rewritten(self, before: Memory, start: Int, size: Int) -> Bool {
  @is_same_outside(before, start, start + size)
    and every address in start..start + size { @at(address) is not none }
}

// The same as `is_same_outside`, but only for the addresses from `first` on.
pub spec fn Memory.is_same_from(self, first: Int, before: Memory, from: Int, to: Int) -> Bool {
  every address: Int {
    address < first or from <= address < to or @at(address) == before.at(address)
  }
}

pub spec fn Memory.is_same_outside(self, before: Memory, from: Int, to: Int) -> Bool {
  every address: Int { from <= address < to or @at(address) == before.at(address) }
}
