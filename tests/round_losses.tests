// Probes that are missed, become lost, come back or are forgotten.

import probefinder { Serial, Temperature }
import probefinder/roster { Report, Settings, Status }
import ./bus_time { ticks_per_pass }
import ./helpers { ids_up_to, probe, serials, survey_of }
import ./site {
  Site, all_read, known_site, missed, never_read, quiet_round, searched_round, was_read,
}

test "a probe is lost at its third miss, gets one try after that, and comes back" {
  var site = known_site()
  site.unplug(2)
  for (misses, cost) in [(1, (5, 540)), (2, (5, 540)), (3, (5, 540)), (4, (3, 324))] {
    report = site.run_round()
    expect report == Report {
      search: :skipped,
      probes: [was_read(1), missed(2, :no_answer, misses, is_lost: misses >= 3), was_read(3)],
      lost: if misses == 3 { serials([2]) } else { [] },
    }

    expect report.probes[1].last_good?.hundredths == 1502
    expect site.cost == cost
  }

  hot = Temperature { hundredths: 4175 }
  site.silo.schedule(0, :plug(probe(2, hot.hundredths)))
  probes = [
    was_read(1),
    Status { ..was_read(2), reading: :temperature(hot), last_good: hot },
    was_read(3),
  ]
  expect site.run_round() == Report { search: :skipped, probes, back: serials([2]) }
  expect site.run_round() == Report { search: :skipped, probes }
}

test "a saved probe can be lost without ever being read, and a forgotten one is new again" {
  var site = Site([1, 2], saved: [9, 2, 9], settings: Settings { patience: 1 })
  expect site.roster.probes() == serials([2, 9])
  expect site.run_round() == Report {
    search: :finished(survey_of([1, 2])),
    probes: all_read([1, 2]) + [never_read(9, is_lost: true)],
    new: serials([1]),
    lost: serials([9]),
  }

  expect site.cost == (7, 944)
  expect site.run_round().search == :finished(survey_of([1, 2]))

  for serial in serials([9, 1, 7]) { site.roster.forget(serial) }
  expect site.run_round() == quiet_round([2])
  expect site.cost == (1, 108)
  expect site.run_round(force_search: true).new == serials([1])
}

test "saved probes are lost on an empty wire, and come back with no search" {
  var site = Site([], saved: [1, 2])
  for round in 1..=4 {
    expect site.run_round() == Report {
      search: if round <= 2 { :finished(survey_of([])) } else { :skipped },
      probes: [never_read(1, round, round >= 3), never_read(2, round, round >= 3)],
      lost: if round == 3 { serials([1, 2]) } else { [] },
    }

    expect site.cost == ([7, 7, 6, 2][round - 1], 0)
  }

  for id in ids_up_to(3) { site.plug(id) }
  expect site.run_round() == Report { ..quiet_round([1, 2]), back: serials([1, 2]) }
  expect site.cost == (2, 216)
  for _ in 6..=11 { expect site.run_round() == quiet_round([1, 2]) }
  expect site.run_round() == searched_round([1, 2, 3], new: [3])
}

test "one probe can be both new and lost" {
  var site = Site([1, 2], settings: Settings { patience: 1 })
  site.unplug(1, tick: 2 * ticks_per_pass)
  report = site.run_round()
  expect (report.new, report.lost) == (serials([1, 2]), serials([1]))
}

test "a temperature clears a probe's misses" {
  var site = known_site()
  for _ in 0..2 {
    site.unplug(1)
    for misses in 1..=2 {
      expect site.run_round().probes[0] == missed(1, :no_answer, misses)
    }

    site.plug(1)
    expect site.run_round() == quiet_round([1, 2, 3])
  }
}

test "being found by a search doesn't clear a probe's misses" {
  var site = known_site(Settings { patience: 1 })
  site.unplug(1)
  expect site.run_round().lost == serials([1])

  site.plug(1)
  site.unplug(1, tick: 3 * ticks_per_pass)
  expect site.run_round(force_search: true) == Report {
    search: :finished(survey_of([1, 2, 3])),
    probes: [missed(1, :no_answer, misses: 2, is_lost: true)] + all_read([2, 3]),
  }
}

test "forgetting a probe forgets its history" {
  var site = known_site(Settings { patience: 2 })
  site.unplug(1)
  for _ in 0..2 { _ = site.run_round() }
  site.roster.forget(Serial(1))

  site.plug(1)
  site.unplug(1, tick: 3 * ticks_per_pass)
  expect site.run_round(force_search: true) == Report {
    search: :finished(survey_of([1, 2, 3])),
    probes: [never_read(1)] + all_read([2, 3]),
    new: serials([1]),
  }
}

test "a lasting short loses every probe, and a lost one still outlasts shorted resets" {
  var site = known_site(Settings { patience: 1 })
  site.silo.schedule(0, :short(1500))
  expect site.run_round().lost == serials([1, 2, 3])
  expect site.run_round() == Report { ..quiet_round([1, 2, 3]), back: serials([1, 2, 3]) }
  expect site.cost == (502, 324)
}
