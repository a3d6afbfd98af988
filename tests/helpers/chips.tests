// The chips that the tests use, and sleeping on them. Every heap here starts at address 0.

import farheap { FarHeap, ZoneCount }

pub const tiny_chip = 64 << 10
pub const small_chip = 1 << 20
pub const large_chip = 8 << 20

// With default settings, this one's zones have several pages.
pub const paged_chip = 16 << 20

// The size of a zone in bytes, with default settings.
pub const small_zone = 14_432
pub const large_zone = 116_384

// Checks that the latest save has this bookmark.
pub fn reopened(chip_bytes: Size, zones: ZoneCount = 64, bookmark: u64 = 0) -> FarHeap {
  (heap, found) = FarHeap.reopen(0, chip_bytes, zones: zones)
  expect found == bookmark
  heap
}

// Saves, and then reopens.
pub fn sleep(edit heap: FarHeap, chip_bytes: Size, zones: ZoneCount = 64, bookmark: u64 = 0) {
  heap.save(bookmark)
  heap = reopened(chip_bytes, zones, bookmark)
}
