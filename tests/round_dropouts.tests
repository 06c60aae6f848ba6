// A search that missed probes doesn't leave them unread until the interval is up.

import probefinder { ProbeId }
import probefinder/roster { Report, Settings }
import ./helpers { batch_id, batch_ids, ids_up_to, serials, survey_of }
import ./site { Site, all_read, quiet_round, searched_round }

test "probes that the first search misses with no warning are read in the second round" {
  ids = ids_up_to(36)
  var site = Site(ids)
  site.drop_out(ids[1..], tick: 50)
  expect site.run_round() == searched_round([1], new: [1])
  expect site.cost == (2, 310)

  expect site.run_round() == searched_round(ids, new: ids[1..])
  expect site.cost == (72, 11_160)
  expect site.run_round() == searched_round(ids, new: [])
  expect site.cost == (72, 11_160)
  for _ in 4..=12 { expect site.run_round() == quiet_round(ids) }
  expect site.run_round() == searched_round(ids, new: [])
}

test "so are those that a saved roster's first search misses, though it adds none" {
  var site = Site([1, 2, 3], saved: [1])
  site.drop_out([1, 2, 3], tick: 50)
  expect site.run_round()
    == Report { search: :finished(survey_of([], lost_contact: true)), probes: all_read([1]) }

  expect site.run_round() == searched_round([1, 2, 3], new: [2, 3])
  expect site.cost == (6, 930)
}

test "so is a batch that seemed not to be wired up" {
  saved = [batch_id(1, 1)]
  two = batch_ids(2, [1, 2])
  var site = Site(saved + two + [batch_id(3, 1)], saved, Settings { batch: 2 })
  site.drop_out(two, tick: 20)
  expect site.run_round() == Report { ..searched_round([], new: []), probes: all_read(saved) }

  expect site.run_round()
    == Report { ..searched_round(two, new: two), probes: all_read(saved + two) }
  expect site.cost == (5, 728)
}
