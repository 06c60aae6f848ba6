// When a round searches, and who joins the roster.

import probefinder { ProbeId, Serial, Survey, Wire, find_probes }
import probefinder/roster { Report, Settings }
import probefinder/simulator { Probe }
import ./bus_time { ticks_per_pass }
import ./helpers { batch_id, batch_ids, drop_out, ids_up_to, serials, survey_of }
import ./site { Site, all_read, known_site, quiet_round, searched_round }

// Runs these rounds, which have to be the site's next, and returns those that searched.
fn rounds_that_search(edit site: Site, from: Int, to: Int) -> List<Int> {
  var rounds = List<Int>()
  for round in from..=to {
    if site.run_round().search != :skipped { rounds.push(round) }
  }

  rounds
}

test "a healthy silo is searched in the first two rounds, and then in every tenth" {
  var site = Site(ids_up_to(36), saved: ids_up_to(each<ProbeId>(0, 36)))
  expect rounds_that_search(edit site, from: 1, to: 22) == [1, 2, 12, 22]
}

test "after its first two searches, any healthy silo has one in every interval" (
  first: ProbeId,
  others: Set<ProbeId>,
  saved: List<ProbeId>,
) {
  interval = each(1, 2, 3, 7)
  ids = others.union(Set.of([first])).keys()
  var site = Site(ids, saved, Settings { interval })
  expect rounds_that_search(edit site, from: 1, to: 2 + 2 * interval)
    == [1, 2, 2 + interval, 2 + 2 * interval]
}

test "the first two rounds search, and a later probe waits for the twelfth" {
  var site = Site(ids_up_to(36))
  expect site.run_round() == searched_round(ids_up_to(36), new: ids_up_to(36))
  expect site.cost == (72, 11_160)
  expect site.run_round() == searched_round(ids_up_to(36), new: [])

  site.plug(40)
  for _ in 3..=11 {
    expect site.run_round() == quiet_round(ids_up_to(36))
    expect site.cost == (36, 3888)
  }

  expect site.run_round() == searched_round(ids_up_to(36) + [40], new: [40])
  expect site.cost == (74, 11_470)
  expect rounds_that_search(edit site, from: 13, to: 23) == [13, 23]
}

test "a search that the caller asks for starts the interval over" {
  var site = Site(ids_up_to(36))
  expect rounds_that_search(edit site, from: 1, to: 4) == [1, 2]
  expect site.run_round(force_search: true) == searched_round(ids_up_to(36), new: [])
  expect rounds_that_search(edit site, from: 6, to: 15) == [15]
}

test "a search that the caller asks for is followed by another if it adds a probe" {
  ids = ids_up_to(36) + [40]
  var site = Site(ids_up_to(36))
  site.settle(ids_up_to(36))
  site.plug(40)
  expect site.run_round(force_search: true) == searched_round(ids, new: [40])
  expect site.run_round() == searched_round(ids, new: [])
  for _ in 5..=13 { expect site.run_round() == quiet_round(ids) }
  expect site.run_round() == searched_round(ids, new: [])
}

test "with an interval of 1, every round searches" {
  var site = Site([1], saved: [1], settings: Settings { interval: 1 })
  for _ in 1..=3 { expect site.run_round() == searched_round([1], new: []) }
}

test "a search that warns and adds a probe is followed by another" {
  var site = Site(ids_up_to(36))
  drop_out(edit site.silo, ids_up_to(36), tick: 3 * ticks_per_pass)
  expect site.run_round() == Report {
    search: :finished(survey_of([1, 2, 3], lost_contact: true)),
    probes: all_read([1, 2, 3]),
    new: serials([1, 2, 3]),
  }

  expect site.cost == (7, 930)
  expect site.run_round() == searched_round(ids_up_to(36), new: ids_up_to(36)[3..])
  expect site.run_round() == searched_round(ids_up_to(36), new: [])
  expect site.run_round() == quiet_round(ids_up_to(36))
}

test "a later search that warns and adds no probe isn't followed by another" {
  var site = Site(ids_up_to(36))
  expect rounds_that_search(edit site, from: 1, to: 11) == [1, 2]
  drop_out(edit site.silo, ids_up_to(36), tick: 3 * ticks_per_pass)
  expect site.run_round() == Report {
    search: :finished(survey_of([1, 2, 3], lost_contact: true)),
    probes: all_read(ids_up_to(36)),
  }

  expect site.cost == (40, 4494)
  expect site.run_round() == quiet_round(ids_up_to(36))
  expect rounds_that_search(edit site, from: 14, to: 22) == [22]
}

test "a failed search adds nothing, stops no reading and is followed by another" {
  var site = Site([1, 2, 3], saved: [3], settings: Settings { max_passes: 2 })
  for _ in 1..=2 {
    expect site.run_round()
      == Report { search: :failed(:too_many_passes(2)), probes: all_read([3]) }
    expect site.cost == (3, 512)
  }
}

test "the first search to succeed is followed by another, even if one failed before it" {
  var site = Site([1, 2, 3], saved: [1, 2, 3])
  site.silo.schedule(0, :short(1001))
  expect site.run_round() == Report { search: :failed(:shorted), probes: all_read([1, 2, 3]) }
  expect site.cost == (1004, 324)
  expect rounds_that_search(edit site, from: 2, to: 13) == [2, 3, 13]
}

test "a later search that fails is followed by another, from which the interval counts" {
  var site = known_site()
  expect rounds_that_search(edit site, from: 3, to: 11) == []
  site.silo.schedule(0, :short(1001))
  expect site.run_round() == Report { search: :failed(:shorted), probes: all_read([1, 2, 3]) }
  expect site.cost == (1004, 324)
  expect site.run_round() == searched_round([1, 2, 3], new: [])
  expect rounds_that_search(edit site, from: 14, to: 23) == [23]
}

test "an empty roster searches every round, and a refused number never joins it" {
  var site = Site([])
  expect site.run_round() == searched_round([], new: [])
  expect site.cost == (1, 0)

  damaged = Serial(6).bits ^ 1
  site.plug(5)
  site.silo.schedule(0, :plug(Probe { serial: damaged }))
  survey = Survey { probes: serials([5]), refused: [damaged] }
  searched = Report { search: :finished(survey), probes: all_read([5]) }
  expect site.run_round() == Report { ..searched, new: serials([5]) }
  expect site.cost == (3, 512)
  expect site.run_round() == searched
  expect site.run_round() == quiet_round([5])
  expect site.cost == (1, 108)
}

test "a forgotten probe that's still connected waits for the interval, and is then new" {
  var site = known_site()
  site.roster.forget(Serial(2))
  for _ in 3..=11 {
    expect site.run_round() == quiet_round([1, 3])
    expect site.cost == (2, 216)
  }

  expect site.run_round() == searched_round([1, 2, 3], new: [2])
  expect site.cost == (6, 930)
  expect rounds_that_search(edit site, from: 13, to: 23) == [13, 23]
}

test "forgetting the last probe makes the next round search" {
  var site = Site([1])
  site.settle([1])
  site.roster.forget(Serial(1))
  expect site.run_round() == searched_round([1], new: [1])
}

test "new probes take their places among the saved ones" {
  var site = Site(ids_up_to(5), saved: [4, 2])
  expect site.run_round() == searched_round(ids_up_to(5), new: [1, 3, 5])
  expect site.roster.probes() == serials(ids_up_to(5))
}

test "only its batch's probes join a roster, and a saved one of another batch is still read" {
  saved = [batch_id(1, 1)]
  two = batch_ids(2, [1, 2])
  var site = Site(batch_ids(1, [1, 2]) + two + [batch_id(3, 1)], saved, Settings { batch: 2 })
  expect site.run_round()
    == Report { ..searched_round(two, new: two), probes: all_read(saved + two) }
  expect site.cost == (5, 728)
  expect site.run_round().search == :finished(survey_of(two))

  site.plug(batch_id(2, 3))
  site.plug(batch_id(3, 2))
  expect site.run_round() == quiet_round(saved + two)
  expect site.cost == (3, 324)

  three = batch_ids(2, [1, 2, 3])
  expect site.run_round(force_search: true)
    == Report { ..searched_round(three, new: [batch_id(2, 3)]), probes: all_read(saved + three) }
  expect site.cost == (7, 1038)
}

test "damage in the first 16 bits hides a probe from its batch's roster, but not from a full search" {
  place = each(0..64)
  damaged = Serial(batch_id(2, 2)).bits ^ (u64(1) << place)
  var site = Site([], settings: Settings { batch: 2 })
  site.silo.schedule(0, :plug(Probe { serial: damaged }))

  shown = Survey { refused: [damaged] }
  expect site.run_round()
    == Report { search: :finished(if place < 48 { shown } else { Survey {} }) }
  with Wire = edit site.silo { expect find_probes() == shown }
}

test "an empty roster searches every round until its batch is wired up" {
  var site = Site([batch_id(1, 1)], settings: Settings { batch: 2 })
  for _ in 1..=2 { expect site.run_round() == searched_round([], new: []) }

  ids = [batch_id(2, 1)]
  site.plug(ids[0])
  expect site.run_round() == searched_round(ids, new: ids)
  expect site.run_round() == searched_round(ids, new: [])
  expect site.run_round() == quiet_round(ids)
}

expect Settings {}.batch is none
expect (Settings {}.max_passes, Settings {}.max_retries) == (100_000, 1000)
