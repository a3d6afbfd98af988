// Loads that repeat one round of steps, for the tests of where blocks go.

import farheap { FarHeap }
import random
import farheap/bus { Address }
import ./blocks { fill }
import ./chips { sleep }

pub type Capture = a | b

// A brief block is freed at once, and a batch once there are 50 newer ones.
pub type Step =
  | keep(Size)
  | brief(Size)
  | batch(Size)
  | open(Capture, Size)
  | shrink(Capture, Size)
  | sleep

pub data Load { chip_bytes: Size, round: List<Step> }

pub fn Load.without_sleeps(self) -> Load {
  Load { ..self, round: @round.filter(step => step is not :sleep) }
}

// Adds a sleep after each step.
pub fn Load.with_sleeps(self) -> Load {
  Load { ..self, round: @round.flat_map(step => [step, Step.sleep]) }
}

// Runs it on a new heap, and fails if a request is refused.
pub fn Load.run(self, rounds: Int) -> FarHeap {
  var heap = FarHeap(0, @chip_bytes), batches = Deque<Address>(), captures = [Address(0); 2]
  for _ in 0..rounds {
    for step in @round {
      match step {
        :keep(bytes) => _ = heap.allocate(bytes)
        :brief(bytes) => heap.free(heap.allocate(bytes))
        :batch(bytes) => {
          batches.push_back(heap.allocate(bytes))
          if batches.size > 50 { heap.free(batches.pop_front() else never) }
        }

        :open(capture, bytes) => captures[Int(capture)] = heap.allocate(bytes)
        :shrink(capture, bytes) => heap.shrink(captures[Int(capture)], bytes)
        :sleep => sleep(edit heap, @chip_bytes)
      }
    }
  }

  heap
}

pub fn Load.empty_zones(self, rounds: Int) -> Int {
  var heap = @run(rounds)
  fill(edit heap, heap.largest_block()).size
}

// What each round keeps for good, in whole units.
pub fn Load.kept_bytes(self) -> Int {
  @round.sum(step => if step is :keep(bytes) | :shrink(_, bytes) { bytes.round_up(32) } else { 0 })
}

// Runs it until what it keeps would fill 8 zones, each with room left for its largest request.
pub fn Load.empty_zones_at_an_eighth(self) -> Int {
  var largest = 0
  for step in @round {
    if step is :keep(bytes) | :brief(bytes) | :batch(bytes) | :open(_, bytes) {
      largest = max(largest, bytes)
    }
  }

  @empty_zones(8 * (FarHeap(0, @chip_bytes).largest_block() - largest) / @kept_bytes())
}

// Adds no sleeps, or one at the end of the round, or one after each step.
pub fn Load.with_any_sleeps(self, edit rng: random.Rng) -> Load {
  match rng.below(3) {
    0 => self
    1 => Load { ..self, round: @round + [Step.sleep] }
    else => @with_sleeps()
  }
}

// Each doubling of the size is as likely as the next.
pub fn any_size(edit rng: random.Rng, low: Size, high: Size) -> Size {
  (F64(low) * (F64(high) / F64(low)).pow(rng.float())).to_int_clamped(low, high)
}
