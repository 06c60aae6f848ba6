// Searches on a wire whose probes stay put.

import probefinder { ProbeId, Serial, Survey, Wire, find_probes, read_temperature }
import probefinder/simulator { Probe, Silo }
import ./bus_time { slots_per_pass }
import ./helpers { distinct, ids_in, ids_up_to, probe, silo_of, survey_of }

const last_id: ProbeId = (1 << 48) - 1

fn expect_one_pass_each(ids: [ProbeId]) {
  distinct_ids = distinct(ids)
  with Wire = silo_of(ids) {
    survey = find_probes()
    expect ids_in(survey) == distinct_ids
    expect survey.refused.is_empty() and not survey.lost_contact
    expect Wire.resets == max(distinct_ids.size, 1)
    expect Wire.slots == distinct_ids.size * slots_per_pass
  }
}

test "a healthy wire gives every probe, in one pass each" (ids: List<ProbeId>) {
  expect_one_pass_each(ids)
}

test "three dozen probes take 36 resets and 7,272 slots" with Wire = silo_of(ids_up_to(36)) {
  expect find_probes() == survey_of(ids_up_to(36))
  expect (Wire.resets, Wire.slots) == (36, 7272)
}

test "every set of the ids at the two ends of the range is found" {
  var ids: List<ProbeId> = [0, 1, 2, 3, last_id - 2, last_id - 1, last_id]
  ids.retain(_ => each(false, true))
  expect_one_pass_each(ids)
}

test "a tree with a fork at every level is searched" {
  var ids: List<ProbeId> = [0, last_id]
  for place in 0..48 { ids.extend([u64(1) << place, last_id ^ (u64(1) << place)]) }
  expect_one_pass_each(ids)
}

test "an empty wire has no probes" with Wire = Silo([]) { expect find_probes() == Survey {} }

test "a damaged serial number is refused, and hides no other probe" {
  damaged = Serial(2).bits ^ (u64(1) << each(0..64))
  with Wire = Silo([probe(1), probe(2), probe(3), Probe { serial: damaged }]) {
    survey = find_probes()
    expect ids_in(survey) == [1, 2, 3]
    expect survey.refused == [damaged] and not survey.lost_contact
    expect Wire.resets == 4
  }
}

test "damaged serial numbers are refused in rising order, and cost a pass each" {
  with Wire = Silo([probe(2), Probe { serial: 0x33e72 }, Probe { serial: 0x11e30 }]) {
    expect find_probes() == Survey { probes: [Serial(2)], refused: [0x11e30, 0x33e72] }
    expect (Wire.resets, Wire.slots) == (3, 606)
  }
}

test "serial numbers of all zeros and all ones are refused" {
  with Wire = Silo([Probe { serial: 0 }, probe(7), Probe { serial: u64.max_value() }]) {
    expect find_probes() == Survey { probes: [Serial(7)], refused: [0, u64.max_value()] }
  }
}

test "two probes with one serial number are found as one, and can be read if they agree" {
  with Wire = silo_of([5, 5]) {
    expect find_probes() == survey_of([5])
    expect (Wire.resets, Wire.slots) == (1, 202)
    expect read_temperature(Serial(5)).hundredths == 1505
  }
}

test "a search may use exactly max_passes" with Wire = silo_of([1, 2, 3]) {
  expect ids_in(find_probes(max_passes: 3)) == [1, 2, 3]
  expect find_probes(max_passes: 2) fails :too_many_passes(2)
}

expect "{probefinder.SearchError.too_many_passes(2)}"
  == "the search didn't finish within max_passes, which is 2"
