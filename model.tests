// A plain version of the heap, for farheap.tests to compare it with. It has a flag for each unit,
// frees at once, and calls none of the package's code.

pub data Block { address: Int, units: Int }

pub data Model {
  first_address: Int,
  unit: Int,
  zone_units: Int,
  is_used: List<Bool>,
  blocks: List<Block> = [],
}

// Returns false if the block is misaligned, isn't inside one zone or overlaps another.
pub fn Model.add(edit self, block: Block) -> Bool {
  offset = block.address - @first_address
  (from, to) = (offset / @unit, offset / @unit + block.units)
  if offset < 0 or block.address % @unit != 0 or to > @is_used.size { return false }
  if from / @zone_units != (to - 1) / @zone_units or @is_used[from..to].has(true) { return false }
  @is_used[from..to].fill(true)
  @blocks.push(block)
  true
}

pub fn Model.remove(edit self, index: Int) -> Block {
  block = @blocks.swap_remove(index)
  from = (block.address - @first_address) / @unit
  @is_used[from..from + block.units].fill(false)
  block
}

// Keeps only the first units of a block.
pub fn Model.shrink(edit self, index: Int, units: Int) {
  edit block = @blocks[index]
  from = (block.address - @first_address) / @unit
  @is_used[from + units..from + block.units].fill(false)
  block.units = units
}

pub fn Model.has_block_at(self, address: Int) -> Bool {
  @blocks.any(block => block.address == address)
}

// The first unit and the size of each of a zone's holes, in order.
pub fn Model.holes(self, zone: Int) -> List<(Int, Int)> {
  var holes = List<(Int, Int)>(), at = 0
  for run in @is_used.chunk(zone, @zone_units).chunks_by(is_used => is_used) {
    if not run[0] { holes.push((at, run.size)) }
    at += run.size
  }

  holes
}

pub fn Model.largest_hole(self, zone: Int) -> Int { @holes(zone).map(hole => hole.1).max() else 0 }

// The same list as `holes`, found by reading the bytes of a zone's table a bit at a time. This also
// checks that each block in use has its header there, and that nothing else has.
pub fn Model.listed_holes(self, zone: Int, table: [u8]) -> List<(Int, Int)> {
  var starts = List<Int>(), free = Set<Int>()
  page_units = if @zone_units > 4096 { 1024 } else { 4096 }
  for first in 0..@zone_units by page_units {
    var at = first / page_units * 1028
    headers = read_positions(table, edit at).map(unit => first + unit)
    free.extend(read_positions(table, edit at).map(number => headers[number]))
    starts.extend(headers)
  }

  var holes = List<(Int, Int)>(), blocks = List<Block>()
  for n, start in starts {
    units = (starts.get(n + 1) else @zone_units) - start
    if not free.has(start) {
      blocks.push(Block { address: @first_address + (zone * @zone_units + start) * @unit, units })
    } else if n > 0 and free.has(starts[n - 1]) {
      holes[holes.size - 1].1 += units
    } else {
      holes.push((start, units))
    }
  }

  zone_bytes = @zone_units * @unit
  in_use = @blocks.filter(block => (block.address - @first_address) / zone_bytes == zone)
  expect blocks == in_use.sorted_by(block => block.address)
  holes
}

fn read_positions(table: [u8], edit at: Int) -> List<Int> {
  (code, number) = (Int(table.load_le16(at)) / 4096, Int(table.load_le16(at)) % 4096)
  at += 2
  if code == 15 {
    stride = Int(table.load_le16(at))
    at += 2
    if stride >= 4096 {
      return (List.filled_by(number / 2 + 1, n => n * 2) + [stride - 4096]).sorted()
    }

    return List.filled_by(number / stride + 1, n => number % stride + n * stride)
  }

  if code > 12 {
    return List.filled_by(number / (code - 12) + 1, n => n * (code - 12))
  }

  bits = List.filled_by(number * 8, n => Int(table[at + n / 8] >> (n % 8)) % 2)
  at += number

  // A bitmap is a list of gaps with no low bits.
  shift = code % 12
  var positions = List<Int>(), position = 0, n = 0
  while n < bits.size {
    if bits[n] == 0 {
      position += 1 << shift
    } else {
      for low in 0..shift { position += bits[n + 1 + low] << low }
      positions.push(position)
      position += 1
      n += shift
    }

    n += 1
  }

  positions
}
