// A search that missed probes doesn't leave them unread until the interval is up.

import probefinder { Batch, Serial }
import probefinder/roster { Report, Settings }
import ./helpers {
  Mishap, Spot, Tick, batch_id, batch_ids, distinct, drop_out, ids_of, ids_up_to, silo_of,
  survey_of,
}
import ./site { Site, all_read, quiet_round, searched_round, was_read }

test "probes that the first search misses with no warning are read in the second round" {
  ids = ids_up_to(36)
  var site = Site(ids)
  drop_out(edit site.silo, ids[1..], tick: 50)
  expect site.run_round() == searched_round([1], new: [1])
  expect site.cost == (2, 310)

  expect site.run_round() == searched_round(ids, new: ids[1..])
  expect site.cost == (72, 11_160)
  expect site.run_round() == searched_round(ids, new: [])
  expect site.cost == (72, 11_160)
  for _ in 4..=12 { expect site.run_round() == quiet_round(ids) }
  expect site.run_round() == searched_round(ids, new: [])
}

test "probes that a saved roster's first search misses are read in the second round" {
  var site = Site([1, 2, 3], saved: [1])
  drop_out(edit site.silo, [1, 2, 3], tick: 50)
  expect site.run_round()
    == Report { search: :finished(survey_of([], lost_contact: true)), probes: all_read([1]) }

  expect site.run_round() == searched_round([1, 2, 3], new: [2, 3])
  expect site.cost == (6, 930)
}

test "a batch that seemed not to be wired up in the first round is read in the second" {
  saved = [batch_id(1, 1)]
  two = batch_ids(2, [1, 2])
  var site = Site(saved + two + [batch_id(3, 1)], saved, Settings { batch: 2 })
  drop_out(edit site.silo, two, tick: 20)
  expect site.run_round() == Report { ..searched_round([], new: []), probes: all_read(saved) }

  expect site.run_round()
    == Report { ..searched_round(two, new: two), probes: all_read(saved + two) }
  expect site.cost == (5, 728)
}

// The spots that are plugged in may be any, and the rest come back when the wire is mended.
test "whatever happens in the first round, a healthy second reads every probe" (
  saved: List<Spot>,
  plugged: List<Spot>,
  mishaps: List<Mishap>,
  max_retries: u8,
) {
  batch = each<Batch?>(none, 0, 0xffff)
  settings = Settings { batch, max_retries, patience: 1 }
  var site = Site(distinct(ids_of(plugged)), distinct(ids_of(saved)), settings)
  for mishap in mishaps { site.silo.schedule(mishap.tick, mishap.event()) }
  _ = site.run_round()

  site.silo = silo_of(ids_of(Spot.all))
  probes = site.run_round().probes
  for id in ids_of(Spot.all) {
    if batch is none or batch == Serial(id).batch() { expect probes.has(was_read(id)) }
  }
}

test "a search that finds only some of the latecomers is followed by one that finds the rest" (
  latecomers: List<Spot>,
  dropouts: List<Spot>,
  tick: Tick,
) {
  var site = Site([7])
  for _ in 1..=3 { _ = site.run_round() }
  late = distinct(ids_of(latecomers))
  for id in late { site.plug(id) }
  drop_out(edit site.silo, late.filter(id => ids_of(dropouts).has(id)), tick % 400)
  if site.run_round(force_search: true).new.is_empty() { return }

  expect site.run_round().probes == all_read((late + [7]).sorted())
}
