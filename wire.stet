// The heap's end of the bus. All of its transfers start here, so that they're all counted.

must only panic explicitly

import ./bus { Address, Bus, Cost }
import ./directory
import ./proofs/cuts { Save, no_save }
import ./proofs/memory { Memory }

// The counts are for one call, and are narrower than a Cost's to save room. The other fields take
// a byte each. They let a claim say "as long as the chip keeps what's written to it".
pub type Wire {
  reads: u32,
  writes: u32,
  bytes: u32,

  // The last byte that crossed the wire for each address.
  pub readonly memory: ProofOnly<Memory>,

  // This is true until a read returns something else.
  pub readonly is_intact: ProofOnly<Bool>,

  // The latest save, which no write may harm.
  pub readonly save: ProofOnly<Save?>,
}

pub fn Wire.new() -> Wire {
  claim result.is_intact and result.cost() == Cost {} and result.save is none

  Wire {
    reads: 0,
    writes: 0,
    bytes: 0,
    memory: proof_only(Memory.unknown()),
    is_intact: proof_only(true),
    save: proof_only(none),
  }
}

pub fn Wire.set_save(edit self, save: ProofOnly<Save?>) { @save = save }

pub fn Wire.reset_cost(edit self) { (@reads, @writes, @bytes) = (0, 0, 0) }

pub fn Wire.cost(self) -> Cost { Cost { reads: @reads, writes: @writes, bytes: @bytes } }

// Whether the counts grew by exactly the transfers of the function whose claim this is in, and by
// exactly their bytes.
pub spec fn counted(before: Cost, after: Cost) -> Bool {
  bus.counted(before, after)
    and receive.calls.size == Bus.read.calls.size
    and after.bytes
      == before.bytes
        + receive.calls.sum(call => call.result else 0)
        + Bus.write.calls.sum(call => call.args.bytes.size)
}

// Whether nothing was written outside `from..to`. Reads only add to what's known.
pub spec fn Wire.wrote_only(self, before: Wire, from: Int, to: Int) -> Bool {
  not @is_intact or (before.is_intact and @memory.keeps_outside(before.memory, from, to))
}

pub fn Wire.read(edit self, address: Address, edit into: [u8]) {
  claim counted((old self).cost(), @cost())
  claim @is_intact == (old @is_intact and (old @memory).allows(address, into))
  claim @memory == (old @memory).with_bytes(address, into)
  claim Bus.read.calls.size == 1
  claim every Bus.read(at, filled) returned _ { at == address and filled == into }

  size = receive(address, edit into)
  @is_intact = proof_only(@is_intact and @memory.allows(address, into))
  @memory = proof_only(@memory.with_bytes(address, into))
  (@reads, @bytes) = (total(@reads, 1), total(@bytes, size))
}

// Returns how many bytes it read. A claim can add these results up, but can't add up the sizes of
// the buffers that the bus was lent.
fn receive(address: Address, edit into: [u8]) -> Size {
  claim Bus.read.calls.size == 1 and result == into.size
  claim before Bus.read(at, lent) { at == address and lent.size == (old into).size }
  claim every Bus.read(at, filled) returned _ { at == address and filled == into }

  Bus.read(address, edit into)
  into.size
}

// Whether the chip would still hold the latest save, or else `next`, whatever a cut left in these
// bytes. They can't be the seal or the settings either.
pub spec fn Wire.survives_cut(self, address: Int, size: Int, next: Save?) -> Bool {
  not @is_intact
    or if @save is some(save) {
      address >= save.plan.tables_start + directory.choice_at and every cut: Memory {
        not cut.is_rewritten(@memory, address, size)
          or save.is_on(cut)
          or (next is some(coming) and coming.is_on(cut))
      }
    }
}

// Whether the latest save has no need of the bytes in `from..to`.
pub spec fn Wire.can_spare(self, from: Int, to: Int) -> Bool {
  not @is_intact
    or if @save is some(save) {
      from >= save.plan.tables_start + directory.choice_at and save.can_spare(@memory, from, to)
    }
}

// The power may fail in any write, so each has to prove that it could. `next` is the save that this
// one commits, if any.
pub fn Wire.write(edit self, address: Address, bytes: [u8], next: ProofOnly<Save?> = no_save()) {
  proved require @survives_cut(address, bytes.size, next)
  claim counted((old self).cost(), @cost())
  claim @memory == (old @memory).with_bytes(address, bytes)
  claim Bus.write.calls.size == 1
  claim before Bus.write(at, sent) { at == address and sent == bytes }

  Bus.write(address, bytes)
  @memory = proof_only(@memory.with_bytes(address, bytes))
  (@writes, @bytes) = (total(@writes, 1), total(@bytes, bytes.size))
}

// All of the records in the largest heap come to about 1 MiB.
fn total(count: u32, more: Size) -> u32 {
  u32.of(count + more) else panic("one call never moves 4 GiB")
}
