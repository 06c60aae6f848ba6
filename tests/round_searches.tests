// When a round searches, and who joins the roster.

import probefinder { ProbeId, Serial, Survey }
import probefinder/roster { Report, Settings }
import probefinder/simulator { Probe }
import ./helpers { batch_id, batch_ids, ids_up_to, serials, survey_of }
import ./site { Site, all_read, quiet_round, searched_round }

test "the first round searches, and a later probe waits for the eleventh" {
  var site = Site(ids_up_to(36))
  expect site.run_round() == searched_round(ids_up_to(36), new: ids_up_to(36))
  expect site.cost == (72, 11_160)

  site.plug(40)
  for _ in 2..=10 {
    expect site.run_round() == quiet_round(ids_up_to(36))
    expect site.cost == (36, 3888)
  }

  expect site.run_round() == searched_round(ids_up_to(36) + [40], new: [40])
  expect site.cost == (74, 11_470)
}

test "a search that the caller asks for starts the interval over" {
  ids = ids_up_to(36) + [40]
  var site = Site(ids_up_to(36))
  _ = site.run_round()
  site.plug(40)
  expect site.run_round(force_search: true) == searched_round(ids, new: [40])
  for _ in 3..=11 { expect site.run_round() == quiet_round(ids) }
  expect site.run_round() == searched_round(ids, new: [])
}

test "with an interval of 1, every round searches" {
  var site = Site([1], saved: [1], settings: Settings { interval: 1 })
  for _ in 1..=3 { expect site.run_round() == searched_round([1], new: []) }
}

// The whole cable is out for one tick, after the search's third pass.
fn site_with_outage(saved: [ProbeId]) -> Site {
  var site = Site(ids_up_to(36), saved)
  site.drop_out(ids_up_to(36), tick: 609)
  site
}

test "a search that warns and adds a probe is followed by another" {
  var site = site_with_outage(saved: [])
  expect site.run_round() == Report {
    search: :finished(survey_of([1, 2, 3], lost_contact: true)),
    probes: all_read([1, 2, 3]),
    new: serials([1, 2, 3]),
  }

  expect site.cost == (7, 930)
  expect site.run_round() == searched_round(ids_up_to(36), new: ids_up_to(36)[3..])
  expect site.run_round() == quiet_round(ids_up_to(36))
}

test "a search that warns and adds no probe isn't followed by another" {
  var site = site_with_outage(saved: ids_up_to(36))
  expect site.run_round() == Report {
    search: :finished(survey_of([1, 2, 3], lost_contact: true)),
    probes: all_read(ids_up_to(36)),
  }

  expect site.cost == (40, 4494)
  expect site.run_round() == quiet_round(ids_up_to(36))
}

test "a failed search adds nothing, stops no reading and is followed by another" {
  var site = Site([1, 2, 3], saved: [3], settings: Settings { max_passes: 2 })
  for _ in 1..=2 {
    expect site.run_round()
      == Report { search: :failed(:too_many_passes(2)), probes: all_read([3]) }
    expect site.cost == (3, 512)
  }
}

test "an empty roster searches every round, and a refused number never joins it" {
  var site = Site([])
  expect site.run_round() == searched_round([], new: [])
  expect site.cost == (1, 0)

  damaged = Serial(6).bits ^ 1
  site.plug(5)
  site.silo.schedule(0, :plug(Probe { serial: damaged }))
  expect site.run_round() == Report {
    search: :finished(Survey { probes: serials([5]), refused: [damaged] }),
    probes: all_read([5]),
    new: serials([5]),
  }

  expect site.cost == (3, 512)
  expect site.run_round() == quiet_round([5])
  expect site.cost == (1, 108)
}

test "forgetting the last probe makes the next round search" {
  var site = Site([1])
  _ = site.run_round()
  site.roster.forget(Serial(1))
  expect site.run_round() == searched_round([1], new: [1])
}

test "new probes take their places among the saved ones" {
  var site = Site(ids_up_to(5), saved: [4, 2])
  expect site.run_round() == searched_round(ids_up_to(5), new: [1, 3, 5])
  expect site.roster.probes() == serials(ids_up_to(5))
}

test "only its batch's probes join a roster, and a saved one of another batch is still read" {
  saved = [batch_id(1, 1)]
  two = batch_ids(2, [1, 2])
  var site = Site(batch_ids(1, [1, 2]) + two + [batch_id(3, 1)], saved, Settings { batch: 2 })
  expect site.run_round()
    == Report { ..searched_round(two, new: two), probes: all_read(saved + two) }
  expect site.cost == (5, 728)

  site.plug(batch_id(2, 3))
  site.plug(batch_id(3, 2))
  expect site.run_round() == quiet_round(saved + two)
  expect site.cost == (3, 324)

  three = batch_ids(2, [1, 2, 3])
  expect site.run_round(force_search: true)
    == Report { ..searched_round(three, new: [batch_id(2, 3)]), probes: all_read(saved + three) }
  expect site.cost == (7, 1038)
}

test "an empty roster searches every round until its batch is wired up" {
  var site = Site([batch_id(1, 1)], settings: Settings { batch: 2 })
  for _ in 1..=2 { expect site.run_round() == searched_round([], new: []) }

  ids = [batch_id(2, 1)]
  site.plug(ids[0])
  expect site.run_round() == searched_round(ids, new: ids)
  expect site.run_round() == quiet_round(ids)
}

expect Settings {}.batch is none
expect (Settings {}.max_passes, Settings {}.max_retries) == (100_000, 1000)
