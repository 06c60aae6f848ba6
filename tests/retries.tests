// How many setbacks a search puts up with.

import probefinder { Wire, find_probes }
import ./helpers { ids_in, ids_up_to, silo_of }

with Wire = silo_of(ids_up_to(36))

test "a shorted reset is tried again, and isn't a pass" {
  Wire.schedule(609, :short(20))
  expect ids_in(find_probes(max_passes: 36)) == ids_up_to(36)
  expect (Wire.resets, Wire.slots) == (56, 7272)
}

test "a search puts up with 1,000 shorted resets in a row" {
  Wire.schedule(0, :short(1000))
  expect ids_in(find_probes()) == ids_up_to(36)
  expect Wire.resets == 1036
}

test "a search fails at the 1,001st shorted reset" {
  Wire.schedule(0, :short(1001))
  expect find_probes() fails :shorted
  expect (Wire.resets, Wire.slots) == (1001, 0)
}

test "with no retries, one shorted reset fails a search" {
  Wire.schedule(0, :short(1))
  expect find_probes(max_retries: 0) fails :shorted
  expect Wire.resets == 1
}

test "a pass starts the count of setbacks over" {
  Wire.schedule(0, :short(1000))
  Wire.schedule(1203, :short(1000))
  expect ids_in(find_probes()) == ids_up_to(36)
  expect (Wire.resets, Wire.slots) == (2036, 7272)
}

test "a search with no passes doesn't touch the wire" {
  Wire.schedule(0, :short(1))
  expect find_probes(max_passes: 0) fails :too_many_passes(0)
  expect Wire.ticks() == 0
}
