// Searches for one batch, on a wire that it shares with others.

import probefinder { Batch, ProbeId, Serial, Survey, Wire, find_probes }
import probefinder/simulator { Probe, Silo }
import ./bus_time { slots_per_pass, ticks_per_pass }
import ./helpers { batch_id, batch_ids, distinct, ids_up_to, probe, serials, silo_of, survey_of }

const last_number: u64 = 4_294_967_295

fn three_silos() -> List<ProbeId> {
  batch_ids(1, ids_up_to(36)) + batch_ids(2, ids_up_to(36)) + batch_ids(3, ids_up_to(36))
}

test "a batch costs a pass for each of its own probes" with Wire = silo_of(three_silos()) {
  expect find_probes(batch: 2) == survey_of(batch_ids(2, ids_up_to(36)))
  expect (Wire.resets, Wire.slots) == (36, 7272)
}

test "a search with no batch finds every batch's probes" with Wire = silo_of(three_silos()) {
  expect find_probes() == survey_of(three_silos())
  expect (Wire.resets, Wire.slots) == (108, 21_816)
}

test "a batch has both of its ends, and neither of its neighbors'" {
  ids = batch_ids(0, [0, last_number])
    + [batch_id(1, 0), batch_id(65_534, last_number)]
    + batch_ids(65_535, [0, last_number])
  (batch, numbers, cost) = each<(Batch, List<u64>, (Int, Int))>(
    (0, [0, last_number], (2, 404)),
    (1, [0], (1, 202)),
    (65_534, [last_number], (1, 202)),
    (65_535, [0, last_number], (2, 404)),
  )

  with Wire = silo_of(ids) {
    expect find_probes(batch: batch) == survey_of(batch_ids(batch, numbers))
    expect (Wire.resets, Wire.slots) == cost
  }
}

test "a batch that isn't wired up is no fault, and takes one pass" {
  with Wire = silo_of([batch_id(1, 1), batch_id(3, 1)]) {
    expect find_probes(max_passes: 1, batch: each<Batch>(0, 2, 4)) == Survey {}
    expect Wire.resets == 1 and Wire.slots <= slots_per_pass
  }
}

test "any batch on a healthy wire takes one pass for each of its probes" (ids: List<ProbeId>) {
  with Wire = silo_of(ids) {
    // Each probe's batch, and those that differ from it by one bit.
    for id in ids.first_items(4) {
      for place in 0..=16 {
        batch = Serial(id).batch() ^ u16.wrap(u64(1) << place)
        members = distinct(ids).filter(other => other / 4_294_967_296 == batch)
        resets = Wire.resets
        expect find_probes(batch: batch) == survey_of(members)
        expect Wire.resets - resets == max(members.size, 1)
      }
    }
  }
}

test "an empty wire has none of a batch" with Wire = Silo([]) {
  expect find_probes(batch: 2) == Survey {}
  expect (Wire.resets, Wire.slots) == (1, 0)
}

fn damaged(id: ProbeId) -> u64 { Serial(id).bits ^ 1 }

fn silo_with_damage() -> Silo {
  sound = [batch_id(1, 1), batch_id(2, 1), batch_id(2, 2)].map(id => probe(id))
  Silo(sound + [batch_id(1, 2), batch_id(2, 3)].map(id => Probe { serial: damaged(id) }))
}

test "only the batch's own damaged serial numbers are refused" with Wire = silo_with_damage() {
  expect find_probes(max_passes: each(3, 100_000), batch: 2)
    == Survey { probes: serials(batch_ids(2, [1, 2])), refused: [damaged(batch_id(2, 3))] }
  expect (Wire.resets, Wire.slots) == (3, 606)
}

test "a batch can need too many passes" with Wire = silo_with_damage() {
  expect find_probes(max_passes: 2, batch: 2) fails :too_many_passes(2)
}

test "a damaged serial number is in the batch that its first 16 bits name" {
  bits = Serial(batch_id(2, 1)).bits ^ (1 << 48)
  with Wire = Silo([Probe { serial: bits }]) {
    expect find_probes(batch: 2) == Survey {}
    expect find_probes(batch: 3) == Survey { refused: [bits] }
  }
}

fn two_and_a_neighbor() -> Silo { silo_of(batch_ids(2, [1, 2]) + [batch_id(3, 1)]) }

test "a search for a batch doesn't warn if another batch's branch empties"
    with Wire = two_and_a_neighbor() {
  Wire.schedule(each(0..2 * ticks_per_pass), :unplug(Serial(batch_id(3, 1)).bits))
  expect find_probes(batch: 2) == survey_of(batch_ids(2, [1, 2]))
  expect (Wire.resets, Wire.slots) == (2, 404)
}

test "an empty branch of the batch raises the warning" with Wire = two_and_a_neighbor() {
  Wire.schedule(ticks_per_pass, :unplug(Serial(batch_id(2, 2)).bits))
  expect find_probes(batch: 2) == survey_of([batch_id(2, 1)], lost_contact: true)
}

test "a batch that leaves between passes raises the warning" with Wire = two_and_a_neighbor() {
  for id in batch_ids(2, [1, 2]) { Wire.schedule(ticks_per_pass, :unplug(Serial(id).bits)) }
  expect find_probes(batch: 2) == survey_of([batch_id(2, 1)], lost_contact: true)
}

test "a search for a batch outlasts 1,000 shorted resets" with Wire = two_and_a_neighbor() {
  Wire.schedule(0, :short(1000))
  expect find_probes(batch: 2) == survey_of(batch_ids(2, [1, 2]))
  expect (Wire.resets, Wire.slots) == (1002, 404)
}

// A lower batch answers in the first of a place's two slots, so a cable that drops out between them
// looks just like a wire that has only that batch.
test "a cable that drops out at any tick isn't taken for a missing batch" {
  batch = each<Batch>(1, 2, 65_535)
  ids = [batch_id(batch - 1, 1)] + batch_ids(batch, [1, 2])
  for tick in 1..2 * ticks_per_pass {
    with Wire = silo_of(ids) {
      for id in ids { Wire.schedule(tick, :unplug(Serial(id).bits)) }
      expect find_probes(batch: batch).lost_contact
    }
  }
}
