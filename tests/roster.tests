// Making a roster, listing it and forgetting its probes. Nothing provides a wire here.

import probefinder { ProbeId, Serial }
import probefinder/roster { Roster }
import ./helpers { Spot, serials }

expect Roster().probes() == []
expect Roster(serials([9, 2, 9])).probes() == serials([2, 9])

test "a roster lists each saved probe once, in rising order" (ids: List<ProbeId>) {
  expect Roster(serials(ids + ids)).probes() == serials(Set.of(ids).keys().sorted())
}

test "forgetting takes off just that probe, if it's there" (saved: List<Spot>, forgotten: Spot) {
  var roster = Roster(serials(saved.map(spot => spot.id)))
  roster.forget(Serial(forgotten.id))
  kept = Spot.all.filter(spot => saved.has(spot) and spot != forgotten)
  expect roster.probes() == serials(kept.map(spot => spot.id))
}
