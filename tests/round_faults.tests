// The rules that every round keeps, whatever the wire does.

import probefinder { Presence, ProbeId, Temperature, Wire }
import probefinder/roster { Roster, Settings }
import ./bus_time { slots_per_pass, slots_per_reading, ticks_per_pass, ticks_per_reading }
import ./helpers { probe, serials }
import ./site { Site, all_read }

test "with two tries, a short of max_retries ticks costs no probe its temperature" {
  ticks = each(1, 2, 3, 20, 108, 109, 110, 250, 1000)
  force_search = each(false, true)
  var known = Site([1, 2], settings: Settings { tries: 2, max_retries: ticks })
  known.settle([1, 2])
  for tick in 0..2 * ticks_per_reading + if force_search { 2 * ticks_per_pass } else { 0 } {
    var site = copy known
    site.silo.schedule(tick, :short(ticks))

    // The short may last into the second round.
    expect site.run_round(force_search).probes == all_read([1, 2])
    expect site.run_round().probes == all_read([1, 2])
  }
}

test "a short of max_retries ticks spares a nearly lost probe's reading, with another probe gone" {
  ticks = each(1, 5, 200)
  var known = Site([], saved: [1, 2], settings: Settings { tries: 2, max_retries: ticks })
  for _ in 0..2 { _ = known.run_round() }
  known.plug(2)
  for tick in 0..3 * ticks_per_reading {
    var site = copy known
    site.silo.schedule(tick, :short(ticks))
    expect site.run_round().probes[1..] == all_read([2])
  }
}

test "a healthy round costs one reading per probe, and its search" (probes: Set<ProbeId>) {
  ids = probes.keys().sorted()
  var site = Site(ids, saved: ids)
  for _ in 1..=2 {
    expect site.run_round().probes == all_read(ids)
    expect site.cost
      == (max(ids.size, 1) + ids.size, (slots_per_pass + slots_per_reading) * ids.size)
  }

  expect site.run_round().probes == all_read(ids)
  expect site.cost == (max(ids.size, 1), slots_per_reading * ids.size)
}

test "whenever a probe drops out, its old temperature isn't given as this round's" {
  warmer = Temperature { hundredths: 3000 }
  for tick in 0..=ticks_per_reading {
    var site = Site([1])
    site.settle([1])
    site.unplug(1)
    site.silo.schedule(0, :plug(probe(1, warmer.hundredths)))
    site.unplug(1, tick)
    expect site.run_round().probes[0].reading
      == if tick < ticks_per_reading { :failed(:no_answer) } else { :temperature(warmer) }
  }
}

// A device that shorts as many resets as a round puts up with, answers one, and then holds the wire
// low.
type Stubborn { resets: Int = 0 }

Stubborn is Wire {
  fn reset(edit self) -> Presence {
    @resets += 1
    if @resets % 1001 == 0 { :present } else { :shorted }
  }

  fn slot(edit self, _level: Bool) -> Bool { false }
}

test "a broken device can't keep a round going" with Wire = Stubborn {} {
  var roster = Roster(serials([1, 2]), Settings { max_passes: 0 })
  expect roster.run_round().probes.map(status => status.reading)
    == [:failed(:disturbed), :failed(:disturbed)]
  expect Wire.resets == 2 * 3 * 1001
}

test "the largest settings don't overflow" {
  most = Int.max_value()
  settings = Settings { interval: most, tries: most, patience: most, max_retries: 1 << 56 }
  var site = Site([1], settings: settings)
  for _ in 1..=3 { expect site.run_round().probes == all_read([1]) }
}
