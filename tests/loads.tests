// Loads that repeat one round of steps, for the tests of where blocks go.

import farheap { FarHeap }
import farheap/bus { Address }
import ./blocks { fill }

pub type Capture = a | b

// A brief block is freed at once, and a batch once there are 50 newer ones.
pub type Step = keep(Size)
  | brief(Size)
  | batch(Size)
  | open(Capture, Size)
  | shrink(Capture, Size)
  | sleep

pub data Load { chip_bytes: Size, round: List<Step> }

pub fn Load.without_sleeps(self) -> Load {
  Load { ..self, round: @round.filter(step => step is not :sleep) }
}

// Runs it on a new heap, and fails if a request is refused.
pub fn Load.run(self, rounds: Int) -> FarHeap {
  var heap = FarHeap(0, @chip_bytes), batches = Deque<Address>(), captures = [Address(0); 2]
  for _ in 0..rounds {
    for step in @round {
      match step {
        :keep(bytes) => _ = heap.allocate(bytes)
        :brief(bytes) => heap.free(heap.allocate(bytes))
        :batch(bytes) => {
          batches.push_back(heap.allocate(bytes))
          if batches.size > 50 { heap.free(batches.pop_front() else never) }
        }

        :open(capture, bytes) => captures[Int(capture)] = heap.allocate(bytes)
        :shrink(capture, bytes) => heap.shrink(captures[Int(capture)], bytes)
        :sleep => {
          heap.save(0)
          heap = FarHeap.reopen(0, @chip_bytes).0
        }
      }
    }
  }

  heap
}

pub fn Load.empty_zones(self, rounds: Int) -> Int {
  var heap = @run(rounds)
  fill(edit heap, heap.largest_block()).size
}
