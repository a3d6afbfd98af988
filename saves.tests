// Saves, sleeps and power cuts against the plain model, and junk in a save. tests/ has the fixed
// cases.

import random
import ./chip { Chip }
import ./model { Model }
import ./power { Junk, after_cut, chip_with }
import ./recorder { Recorder }

with Bus = Chip.new(1 << 16)

data Settings { start: Address, size: Size, unit: UnitBytes, zones: ZoneCount }

// A sensor that saves, and loses power. `saved` is what its latest finished save should hold.
type Sensor {
  settings: Settings,
  heap: FarHeap,
  model: Model,
  saved: Model,
  bookmark: u64 = 0,
  shrink_chance: F64 = 0.0,
}

fn Sensor.new(settings: Settings) -> Sensor {
  var heap = FarHeap(settings.start, settings.size, settings.unit, settings.zones)
  model = heap.empty_model()
  heap.checked_save(0)
  Sensor { settings, heap, model, saved: model }
}

fn Sensor.save(edit self) {
  @bookmark += 1
  @heap.checked_save(@bookmark)
  @saved = @model
}

// Returns the bookmark.
fn Sensor.reopen(edit self) -> u64 {
  var recorder = Recorder {}
  Settings { start, size, unit, zones } = @settings
  (heap, bookmark) = with Bus = edit recorder { FarHeap.reopen(start, size, unit, zones) }
  heap.check_transfers(recorder)
  @heap = heap
  bookmark
}

fn Sensor.sleep(edit self) {
  expect @reopen() == @bookmark
  @model = @saved
  @heap.checked_flush(@model)
}

fn Sensor.work(edit self, edit rng: random.Rng, calls: Int, largest_request: Int) {
  free_chance = [0.1, 0.3, 0.5, 0.9][rng.below(4)]
  mix = Mix { sizes: :mostly_small(largest_request), free_chance, shrink_chance: @shrink_chance }
  @heap.checked_calls(edit @model, edit rng, calls, mix)
}

type SleepyStep = awake(Step) | save | sleep

// Takes the chip back to how it was, and makes the writes again until the power fails. That's in
// one of the last two as often as not, since a save ends with those.
fn cut_at_random(edit rng: random.Rng, before: Chip, recorder: Recorder) {
  count = recorder.writes.size
  most_lost = if rng.chance(0.5) { min(count, 2) } else { count }
  at = count - rng.below(most_lost + 1)
  Bus.write(0, after_cut(before, recorder.writes, at, Junk.all[rng.below(Junk.all.size)]).memory)
}

test "it agrees with a plain model through saves and sleeps" (steps: List<SleepyStep>) {
  var sensor = Sensor(Settings { start: 5, size: 1400, unit: 12, zones: 3 })
  for step in steps {
    match step {
      :awake(call) => sensor.heap.checked_step(edit sensor.model, call)
      :save => sensor.save()
      :sleep => sensor.sleep()
    }
  }

  sensor.sleep()
}

test "it agrees with a plain model through power cuts in any call" (seed: u32)
    with Bus = Chip.new(280_000) {
  set_time_limit(120s)
  var rng = random.new(seed)

  // These have the smallest tables, then slabs, and then zones of several pages.
  (size, unit, zones) = [
    (300, 7, 1),
    (14_000, 4, 64),
    (24_000, 4, 2),
    (24_000, 4, 16),
    (45_000, 1, 1),
    (340_000, 1, 16),
  ][rng.below(6)]
  largest_request = [2 * unit, 4 * unit, 40, 400, 5000][rng.below(5)]
  var sensor = Sensor(Settings { start: rng.below(100), size, unit, zones })
  sensor.shrink_chance = each(0.0, 0.1)
  for _ in 0..8 {
    if rng.chance(0.5) {
      sensor.work(edit rng, rng.below(400), largest_request)
      sensor.save()
    }

    var before = chip_with(Bus.memory), recorder = Recorder {}
    with Bus = edit recorder {
      sensor.work(edit rng, rng.below(400), largest_request)
      sensor.heap.save(sensor.bookmark + 1)
    }

    cut_at_random(edit rng, before, recorder)
    (before, recorder) = (chip_with(Bus.memory), Recorder {})
    found = with Bus = edit recorder { sensor.reopen() }
    if found != sensor.bookmark {
      (sensor.bookmark, sensor.saved) = (sensor.bookmark + 1, sensor.model)
    }

    expect found == sensor.bookmark
    cut_at_random(edit rng, before, recorder)
    sensor.sleep()
  }
}

test "junk in a save never causes a panic, a hang or a stray transfer" (seed: u32) {
  var rng = random.new(seed)
  (size, zones, largest) =
    [(300, 1, 12), (8000, 16, 12), (8000, 16, 48), (40_000, 1, 400)][rng.below(4)]
  var sensor = Sensor(Settings { start: 0, size, unit: 4, zones })
  sensor.work(edit rng, 300, largest)
  sensor.save()
  for _ in 0..1 + rng.below(3) {
    at = (sensor.heap.latest_save else panic("it was saved")).address(sensor.heap.layout)
    Bus.write(at + rng.below(41 + 4 * zones), [
      u8(rng.below(if rng.chance(0.8) { Kind.all.size } else { 256 })),
    ])
  }

  writes = Bus.traffic.writes
  _ = sensor.reopen() catch ReopenError.damaged {
    expect Bus.traffic.writes == writes
    return
  }

  var blocks = sensor.model.blocks.map(block => Address(block.address))
  mix = Mix { sizes: :below(largest), free_chance: 0.4 }
  for _ in 0..200 {
    sensor.heap.call_despite_junk(edit blocks, edit rng, size, mix, save_chance: 0.1)
  }
}

test "a save whose summary has been wiped is reported as damaged, and not as missing" {
  var heap = small_heap()
  heap.save(1)
  Bus.write(Slot.first.address(heap.layout) + each(8, 9, 41), [u8(0xff); 4])
  expect FarHeap.reopen(0, 1 << 14, zones: 4) fails ReopenError.damaged
}
