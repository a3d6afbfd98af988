// A plain version of the heap, for farheap.tests to compare it with. It has a flag for each unit,
// frees at once, and calls none of the package's code.

pub data Block { address: Int, units: Int }

pub data Model {
  first_address: Int,
  unit: Int,
  zone_units: Int,
  is_used: List<Bool>,
  blocks: List<Block> = [],
}

// Returns false if the block is misaligned, isn't inside one zone or overlaps another.
pub fn Model.add(edit self, block: Block) -> Bool {
  offset = block.address - @first_address
  (from, to) = (offset / @unit, offset / @unit + block.units)
  if offset < 0 or block.address % @unit != 0 or to > @is_used.size { return false }
  if from / @zone_units != (to - 1) / @zone_units or @is_used[from..to].has(true) { return false }
  @is_used[from..to].fill(true)
  @blocks.push(block)
  true
}

pub fn Model.remove(edit self, index: Int) -> Block {
  block = @blocks.swap_remove(index)
  from = (block.address - @first_address) / @unit
  @is_used[from..from + block.units].fill(false)
  block
}

// The first unit and the size of each of a zone's holes, in order.
pub fn Model.holes(self, zone: Int) -> List<(Int, Int)> {
  var holes = List<(Int, Int)>(), at = 0
  for run in @is_used.chunk(zone, @zone_units).chunks_by(is_used => is_used) {
    if not run[0] { holes.push((at, run.size)) }
    at += run.size
  }

  holes
}

pub fn Model.largest_hole(self, zone: Int) -> Int { @holes(zone).map(hole => hole.1).max() else 0 }

// The same list as `holes`, found by following the free lists in the bytes of a zone's table.
pub fn listed_holes(table: [u8]) -> List<(Int, Int)> {
  var holes = List<(Int, Int)>()
  for head in 0..16 {
    var previous = head
    loop {
      slot = Int(table.load_le16(previous * 4))
      expect table.load_le16(slot * 4 + 2) == previous
      if slot == head { break }
      has_span = table.le16(slot * 4 + 4) == 0xfffd
      holes.push((slot - 16, if has_span { Int(table.load_le16(slot * 4 + 6)) } else { 1 }))
      previous = slot
    }
  }

  holes.sorted()
}
