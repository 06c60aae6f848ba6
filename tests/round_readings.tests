// How often a round tries a reading, and how many shorted resets it puts up with.

import probefinder/roster { Report, Settings }
import ./bus_time { ticks_per_reading }
import ./site { Site, all_read, known_site, missed, quiet_round, was_read }

test "a round puts up with 1,000 shorted resets in a row, and gives up at the next" {
  var site = known_site()
  site.silo.schedule(0, :short(1000))
  expect site.run_round() == quiet_round([1, 2, 3])
  expect site.cost == (1003, 324)

  site.silo.schedule(ticks_per_reading, :short(1001))
  expect site.run_round()
    == Report { search: :skipped, probes: [was_read(1), missed(2, :shorted), missed(3, :shorted)] }
  expect site.cost == (1002, 108)
  expect site.run_round() == quiet_round([1, 2, 3])
}

test "a failed reading is repeated" {
  var site = known_site()
  site.silo.schedule(89, :short(1))
  expect site.run_round() == quiet_round([1, 2, 3])
  expect site.cost == (4, 432)
}

test "with one try, a failed reading stands" {
  var site = known_site(Settings { tries: 1 })
  site.silo.schedule(89, :short(1))
  probes = site.run_round().probes
  expect probes == [missed(1, :bad_checksum), was_read(2), was_read(3)]
  expect probes[0].misses == 1 and probes[0].last_good?.hundredths == 1501
  expect site.cost == (3, 324)
}

test "the error of the last try is reported" {
  var site = known_site(Settings { tries: 2 })
  site.silo.schedule(89, :short(1))
  site.unplug(1, tick: ticks_per_reading)
  expect site.run_round().probes == [missed(1, :no_answer), was_read(2), was_read(3)]
  expect site.cost == (4, 432)
}

test "a shorted reset isn't a try" {
  var site = known_site(Settings { tries: 1 })
  site.silo.schedule(0, :short(5))
  expect site.run_round() == quiet_round([1, 2, 3])
  expect site.cost == (8, 324)
}

test "an answered reset starts the count of shorted ones over, even if its reading fails" {
  var site = known_site(Settings { max_retries: 2 })
  site.silo.schedule(0, :short(2))
  site.silo.schedule(91, :short(1))
  site.silo.schedule(111, :short(2))
  site.silo.schedule(222, :short(2))
  expect site.run_round() == quiet_round([1, 2, 3])
  expect site.cost == (10, 432)
}

test "a silent reset is a try, and starts the count of shorted ones over" {
  var site = Site([1], settings: Settings { tries: 2, max_retries: 2 })
  site.settle([1])
  site.unplug(1)
  site.silo.schedule(0, :short(2))
  site.silo.schedule(3, :short(2))
  expect site.run_round().probes == [missed(1, :no_answer)]
  expect site.cost == (6, 0)
}

test "the readings count their shorted resets apart from the search's" {
  var site = known_site()
  site.silo.schedule(0, :short(2001))
  expect site.run_round(force_search: true)
    == Report { search: :failed(:shorted), probes: all_read([1, 2, 3]) }
  expect site.cost == (2004, 324)
}

test "each round counts its shorted resets from 0" {
  var site = known_site(Settings { max_retries: 2 })
  site.silo.schedule(0, :short(5))
  expect site.run_round().probes == [missed(1, :shorted), missed(2, :shorted), missed(3, :shorted)]
  expect site.cost == (3, 0)
  expect site.run_round() == quiet_round([1, 2, 3])
  expect site.cost == (5, 324)
}
