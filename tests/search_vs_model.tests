// Compares the driver's warning and its limits with a slow and plain reading of the rules, which
// sees only the wire, and keeps a list of the branches that were left for later.

import probefinder { Batch, SearchError, Wire, find_probes }
import random
import probefinder/simulator { Event, Silo }
import ./bus_time { ticks_per_pass }
import ./helpers { Mishap, Spot, batches_near_spots, ids_of, probe, silo_of }
import ./recorder { Exchange, Recorder }

// The driver's own slots are the command, each choice, and the high slot of the sign-off.
fn Exchange.is_spoiled(self) -> Bool {
  for at, level in @levels {
    if level != @sent[at] and (at < 8 or at == 200 or (at < 200 and at % 3 == 1)) { return true }
  }

  false
}

fn leads_to(start: [Bool], path: [Bool]) -> Bool { path.first_items(start.size) == start }

// Whether no probe answered with one of the batch's bits, and the wire then showed that the cable
// was still there.
fn Exchange.shows_none_of(self, batch: Batch) -> Bool {
  for depth in 0..16 {
    at = 8 + 3 * depth + Int((batch >> (15 - depth)) & 1)
    if @levels.get(at) == true { return @levels[at..] != @sent[at..] }
  }

  false
}

fn has_lost_contact(exchanges: [Exchange], batch: Batch?) -> Bool {
  // A branch is the bits that lead to it.
  var waiting = List<List<Bool>>()
  for count, exchange in exchanges {
    if exchange.presence == :silent {
      return exchanges[..count].any(other => other.presence == :present)
    }

    if exchange.presence == :shorted { continue }

    var path = List<Bool>(), left = List<List<Bool>>()
    for at in 8..min(exchange.levels.size, 200) by 3 {
      for (bit, is_empty) in [(false, exchange.levels[at]), (true, exchange.levels[at + 1])] {
        if is_empty and waiting.any(branch => leads_to(path + [bit], branch)) { return true }
      }

      choice = exchange.sent.get(at + 2) else break
      is_other_batch = batch is not none and path.size < 16
      if not choice and not exchange.levels[at + 1] and not is_other_batch {
        left.push(path + [true])
      }

      path.push(choice)
    }

    if exchange.is_spoiled() { continue }
    if batch is some(wanted) and exchange.shows_none_of(wanted) { continue }
    if exchange.levels.size < 202 or exchange.levels[201] { return true }
    waiting = waiting.filter(branch => not leads_to(branch, path)) + left
  }

  false
}

// Returns the error for the limit on setbacks, and expects the search to have stopped at it.
fn setback_error(exchanges: [Exchange], max_retries: Size) -> SearchError? {
  var in_a_row = 0
  for at, exchange in exchanges {
    in_a_row = if exchange.presence == :shorted or exchange.is_spoiled() { in_a_row + 1 } else { 0 }
    if in_a_row > max_retries {
      expect at == exchanges.size - 1
      return if exchange.presence == :shorted { :shorted } else { :noisy }
    }
  }

  none
}

fn expect_plain_rules(silo: Silo, max_passes: Size, max_retries: Size, batch: Batch?) {
  with Wire = Recorder { silo } {
    survey = find_probes(max_passes, max_retries, batch) catch error {
      passes = Wire.exchanges.count(exchange => exchange.presence == :present)
      expect error == (setback_error(Wire.exchanges, max_retries) else :too_many_passes(max_passes))
      expect if error is :too_many_passes(_) { passes == max_passes } else { passes <= max_passes }
      return
    }

    expect setback_error(Wire.exchanges, max_retries) is none
    expect survey.lost_contact == has_lost_contact(Wire.exchanges, batch)
  }
}

test "a search warns and fails as the plain model does, in any mix of mishaps" (
  mishaps: List<Mishap>,
  max_retries: u8,
) {
  var silo = silo_of(ids_of(Spot.all))
  for mishap in mishaps { silo.schedule(mishap.tick, mishap.event()) }
  expect_plain_rules(silo, 100, max_retries, none)
  for batch in batches_near_spots { expect_plain_rules(silo, 100, max_retries, batch) }
}

// Mishaps at arbitrary ticks nearly always raise the warning, so these are few, and often fall
// between passes.
test "a search warns and fails as the plain model does, with a few dropouts and glitches" (
  seed: u64,
) {
  var rng = random.new(seed)
  for _ in 0..10 {
    ids = ids_of(Spot.all.filter(_ => rng.chance(0.6)))
    var silo = silo_of(ids)
    for id in ids {
      if rng.chance(0.8) { continue }
      tick = ticks_per_pass * rng.below(ids.size)
        + if rng.chance(0.5) { 0 } else { rng.below(ticks_per_pass) }
      silo.schedule(tick, :unplug(probe(id).serial))
      if rng.chance(0.5) { silo.schedule(tick + rng.below(400), :plug(probe(id))) }
    }

    for _ in 0..rng.below(3) { silo.schedule(rng.below(600), :short(1 + rng.below(4))) }
    expect_plain_rules(silo, rng.below(16), rng.below(4), none)
    batch = batches_near_spots[rng.below(batches_near_spots.size)]
    expect_plain_rules(silo, rng.below(16), rng.below(4), batch)
  }
}

test "a search warns and fails as the plain model does, with one mishap on the way to its batch" {
  ids = ids_of(Spot.all.filter(spot => spot is :a | :f | :h and each(false, true)))
  batch = each(batches_near_spots)
  for tick in 0..64 {
    for event in ids.map(id => Event.unplug(probe(id).serial)) + [Event.short(1), :short(3)] {
      var silo = silo_of(ids)
      silo.schedule(tick, event)
      expect_plain_rules(silo, 100, 1, batch)
    }
  }
}
