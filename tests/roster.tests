// Making a roster, listing it and forgetting its probes. Nothing provides a wire here.

import probefinder { ProbeId, Serial }
import probefinder/roster { Roster }
import ./helpers { Spot, distinct, ids_of, serials }

expect Roster().probes() == []
expect Roster(serials([9, 2, 9])).probes() == serials([2, 9])

test "a roster lists each saved probe once, in rising order" (ids: List<ProbeId>) {
  expect Roster(serials(ids + ids)).probes() == serials(distinct(ids))
}

test "forgetting a probe takes just that one off the roster, if it's there" (
  saved: List<Spot>,
  forgotten: Spot,
) {
  var roster = Roster(serials(ids_of(saved)))
  roster.forget(Serial(forgotten.id))
  kept = Spot.all.filter(spot => saved.has(spot) and spot != forgotten)
  expect roster.probes() == serials(ids_of(kept))
}
