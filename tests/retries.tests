// How many setbacks a search puts up with.

import probefinder { SearchError, Wire, find_probes }
import probefinder/simulator { Silo }
import ./bus_time { ticks_per_pass }
import ./helpers { Spot, ids_up_to, probe, silo_of, survey_of }

with Wire = silo_of(ids_up_to(36))

test "a shorted reset is tried again, and isn't a pass" {
  Wire.schedule(3 * ticks_per_pass, :short(20))
  expect find_probes(max_passes: 36) == survey_of(ids_up_to(36))
  expect (Wire.resets, Wire.slots) == (56, 7272)
}

test "a search puts up with 1,000 shorted resets in a row" {
  Wire.schedule(0, :short(1000))
  expect find_probes() == survey_of(ids_up_to(36))
  expect Wire.resets == 1036
}

test "a search fails at the 1,001st shorted reset" {
  Wire.schedule(0, :short(1001))
  expect find_probes() fails :shorted
  expect (Wire.resets, Wire.slots) == (1001, 0)
}

test "with no retries, one shorted reset fails a search" {
  Wire.schedule(0, :short(1))
  expect find_probes(max_retries: 0) fails :shorted
  expect Wire.resets == 1
}

test "a pass starts the count of setbacks over" {
  Wire.schedule(0, :short(1000))
  Wire.schedule(1000 + ticks_per_pass, :short(1000))
  expect find_probes() == survey_of(ids_up_to(36))
  expect (Wire.resets, Wire.slots) == (2036, 7272)
}

test "a short that begins and ends within another changes nothing" with Wire = silo_of([1]) {
  Wire.schedule(0, :short(10))
  Wire.schedule(2, :short(3))
  expect find_probes() == survey_of([1])
  expect (Wire.resets, Wire.slots) == (11, 202)
}

test "a search with no passes doesn't touch the wire" {
  Wire.schedule(0, :short(1))
  expect find_probes(max_passes: 0) fails :too_many_passes(0)
  expect Wire.ticks() == 0
}

// Each glitch falls on a 1 that the driver sends, so every pass is spoiled after 98 slots.
fn glitching_silo() -> Silo {
  var silo = silo_of([Spot.h.id])
  for count in reverse 0..1100 { silo.schedule(98 + 99 * count, :short(1)) }
  silo
}

test "a repeating glitch fails a search at its 1,001st spoiled pass" with Wire = glitching_silo() {
  expect find_probes() fails :noisy
  expect (Wire.resets, Wire.slots) == (1001, 98_098)
}

test "a spoiled pass counts toward max_passes" with Wire = glitching_silo() {
  expect find_probes(max_passes: 5) fails :too_many_passes(5)
  expect Wire.resets == 5
}

test "a pass that exhausts both limits blames the noise" with Wire = glitching_silo() {
  expect find_probes(max_passes: 5, max_retries: 4) fails :noisy
  expect Wire.resets == 5
}

test "both kinds of setback share one count, and the last names the error" {
  // These spoil a pass, short two resets, and spoil another pass.
  Wire.schedule(1, :short(3))
  Wire.schedule(5, :short(1))
  (max_retries, error, resets) = each(
    (0, SearchError.noisy, 1),
    (1, SearchError.shorted, 2),
    (2, SearchError.shorted, 3),
    (3, SearchError.noisy, 4),
  )
  expect find_probes(max_retries: max_retries) fails error
  expect Wire.resets == resets
}

test "a pass that finds no probe starts the count of setbacks over"
    with Wire = silo_of([0, Spot.h.id]) {
  Wire.schedule(0, :short(2))
  Wire.schedule(14, :unplug(probe(0).serial))  // The first pass stops at tick 15, past a fork.
  Wire.schedule(16, :short(2))
  expect find_probes(max_retries: 2) == survey_of([Spot.h.id], lost_contact: true)
  expect Wire.resets == 6
}

expect "{SearchError.noisy}" == "the wire is too noisy to search"
