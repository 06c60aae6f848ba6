// When a search warns that it lost contact.

import probefinder { ProbeId, Serial, Wire, find_probes }
import ./bus_time { ticks_per_pass }
import ./helpers { Spot, drop_out, ids_up_to, silo_of, survey_of }

test "a cable that's out for one tick raises the warning, and a second search finds all" {
  var silo = silo_of(ids_up_to(36))
  drop_out(edit silo, ids_up_to(36), tick: 3 * ticks_per_pass + each(0, 11))
  with Wire = take silo {
    expect find_probes() == survey_of([1, 2, 3], lost_contact: true)
    expect Wire.resets == 4
    expect find_probes() == survey_of(ids_up_to(36))
  }
}

test "a cable that drops out at any tick after the first reset raises the warning" {
  ids = each<List<ProbeId>>([0], [Spot.h.id], [0, 1, 2, Spot.h.id])
  ticks = each(1, 2, ticks_per_pass, 1_000_000)
  for tick in 1..ids.size * ticks_per_pass {
    var silo = silo_of(ids)
    drop_out(edit silo, ids, tick, ticks)
    with Wire = take silo { expect find_probes().lost_contact }
  }
}

test "a cable that's out at the start looks like an empty wire, even after a shorted reset" {
  var silo = silo_of([1, 2])
  drop_out(edit silo, [1, 2], tick: 0, ticks: 3)
  with Wire = take silo {
    Wire.schedule(0, :short(each(0, 2)))
    expect find_probes() == survey_of([])
  }
}

test "silence after a spoiled first pass raises the warning" {
  var silo = silo_of([1, 2])
  drop_out(edit silo, [1, 2], tick: 2)
  with Wire = take silo {
    Wire.schedule(1, :short(1))
    expect find_probes() == survey_of([], lost_contact: true)
  }
}

test "a probe can leave unnoticed, before anything has shown it or once it has been found" {
  (leaving, found) = each<(ProbeId, List<ProbeId>)>((3, [1, 2]), (1, [1, 2, 3]))
  with Wire = silo_of([1, 2, 3]) {
    Wire.schedule(ticks_per_pass, :unplug(Serial(leaving).bits))
    expect find_probes() == survey_of(found)
  }
}

test "an empty branch raises the warning, even if its pass finds a probe elsewhere" {
  with Wire = silo_of([0, 1, 2]) {
    Wire.schedule(ticks_per_pass, :unplug(Serial(0).bits))
    Wire.schedule(ticks_per_pass, :unplug(Serial(1).bits))
    expect find_probes() == survey_of([0, 2], lost_contact: true)
    expect (Wire.resets, Wire.slots) == (2, 404)
  }
}

test "a branch that empties before its turn comes raises the warning" {
  last: ProbeId = each(4, Spot.h.id)
  with Wire = silo_of([0, 1, 2, last]) {
    Wire.schedule(each(1, 2) * ticks_per_pass, :unplug(Serial(last).bits))
    expect find_probes() == survey_of([0, 1, 2], lost_contact: true)
    expect (Wire.resets, Wire.slots) == (3, 606)
  }
}

test "an empty branch raises the warning, even if its pass is then spoiled" {
  var silo = silo_of([0, 1, Spot.h.id])

  // The probe misses the second pass, and is back when that's run again.
  drop_out(edit silo, [Spot.h.id], tick: ticks_per_pass)
  with Wire = take silo {
    Wire.schedule(2 * ticks_per_pass - 2, :short(1))
    expect find_probes() == survey_of([0, 1, Spot.h.id], lost_contact: true)
    expect Wire.resets == 4
  }
}

test "the false forks of a spoiled pass raise no warning" with Wire = silo_of([0, 1, 2]) {
  // The short lasts through the first slot of the sign-off.
  Wire.schedule(each(0, 1, 2) * ticks_per_pass + 9, :short(193))
  expect find_probes() == survey_of([0, 1, 2])
}

test "a short that looks like a fork raises the warning" with Wire = silo_of([0]) {
  Wire.schedule(10, :short(1))
  expect find_probes() == survey_of([0], lost_contact: true)
}
