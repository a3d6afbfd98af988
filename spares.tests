import random
import ./page { Site }

fn Spares.units_in(self, zone: ZoneNumber) -> List<Int> {
  var page = Page.empty(Site { address: 0, first_unit: 0, units: 300 }), units = List<Int>()
  page.fill(1, 300)
  @free_in(zone, edit page)
  while page.hole_from((units.last() else -1) + 1) is some(unit) { units.push(unit) }
  expect @has_any_in(zone) == not units.is_empty()
  units
}

test "it behaves like a set, and hands out one of the lowest" (seed: u32) {
  var rng = random.new(seed), spares = Spares(), model = List<(Int, Int)>()
  add_chance = [0.5, 0.9][rng.below(2)]
  for _ in 0..300 {
    (zone, unit) = ([0, 1, 63][rng.below(3)], rng.below(300))
    if rng.chance(add_chance) {
      added = spares.add(Place { zone, unit })
      if added == :no_room {
        first = spares.first_to_shed()
        expect first.zone == model.max()?.0 and model.has((first.zone, first.unit))
        spares.remove(first.zone, first.unit, 300)
        before = model.size
        model.retain(kept => kept < (first.zone, first.unit))
        expect model.size >= before / 2
      } else {
        expect (added == :duplicate) == model.has((zone, unit))
        model.push_unique((zone, unit))
      }
    } else if rng.chance(0.05) {
      spares.remove(zone, unit / 2, unit)
      model.retain(kept => kept.0 != zone or not unit / 2 <= kept.1 < unit)
    } else if spares.pop() is some(place) {
      model.sort()
      rank = model.find((place.zone, place.unit)) else panic("it wasn't a spare")
      expect rank < front_count
      _ = model.remove(rank)
    } else {
      expect model.is_empty()
    }

    expect spares.units_in(zone)
      == model.filter(kept => kept.0 == zone).map(kept => kept.1).sorted()
  }
}
