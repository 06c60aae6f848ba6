// Finds and reads the temperature probes that share one wire.

pub module

must only panic explicitly

part proofs/search

import ./link { Exchange }
import ./pass
import ./protocol { command_size, read_command, reading_size, serial_size }
import ./reading
import ./serial
import ./transcript {
  count_in_batch, has_one_short, is_healthy_reading, is_in_batch, is_whole_reading, wire_slots,
}
import ./walk { are_real_forks, is_occupied }

pub type Serial = serial.Serial
pub type ProbeId = serial.ProbeId
pub type Batch = serial.Batch
pub type Temperature = reading.Temperature

// What the wire did after a reset pulse.
pub type Presence = present | silent | shorted

// The wire rests high, and is low whenever the driver or any probe pulls it down.
pub port Wire {
  // Sends a reset pulse, after which every connected probe answers and waits for a command.
  // The result is :shorted if the wire doesn't come back up.
  reset() -> Presence

  // Runs one time slot, in which the driver sends a 0 by pulling the wire low, or a 1 by leaving it
  // alone. Returns the level that the wire had, where true is high.
  slot(level: Bool) -> Bool
}

// What a search found.
pub data Survey {
  // In rising order of serial number.
  probes: List<Serial> = [],

  // The bits of each serial number that failed its checksum.
  refused: List<u64> = [],

  // Something that had answered went quiet, so probes may be missing. Search again.
  lost_contact: Bool = false,
}

pub type SearchError = shorted | noisy | too_many_passes(Size)

pub SearchError is Shown {
  fn text(self) -> Text {
    match self {
      :shorted => "the wire is shorted"
      :noisy => "the wire is too noisy to search"
      :too_many_passes(limit) => "the search didn't finish within max_passes, which is {limit}"
    }
  }
}

pub const default_max_passes = 100_000
pub const default_max_retries = 1000

// Finds every probe that stays connected until the search ends, and reports each one once. A probe
// that comes or goes during the search may be reported too.
//
// A healthy wire takes one pass per probe. A broken device can look like an endless supply of
// probes, so the search fails if it needs more than max_passes.
//
// A shorted reset or a spoiled pass is a setback, and is tried again. The search fails if it meets
// more than max_retries of them in a row.
//
// With a batch, it finds only that batch's probes, and the others cost no passes. A healthy wire
// that has none of them takes one pass, and raises no warning.
pub fn find_probes(
  max_passes: Size = default_max_passes,
  max_retries: Size = default_max_retries,
  batch: Batch? = none,
) -> Survey fails SearchError uses Wire {
  // ---- What it reports ----

  // The result has just the serial numbers that were heard to the end. So a wire that nothing pulls
  // low has none, and nor has one that stays low.
  claim every probe: Serial {
    if succeeds { result.probes.has(probe) == pass.was_heard(probe.bits) }
  }

  claim every bits: u64 {
    if succeeds {
      result.refused.has(bits) == (pass.was_heard(bits) and Serial.from_bits(bits) is none)
    }
  }

  // Every probe of the batch that stays connected is reported, whatever else happens on the wire.
  claim every probe: Serial {
    if succeeds
        and is_in_batch(probe.bits, batch)
        and Wire.reset never returned :silent
        and pass.stayed_connected(probe.bits) {
      result.probes.has(probe)
    }
  }

  // So is every connected probe with a damaged serial number, among those that were refused.
  claim every bits: u64 {
    if succeeds
        and is_in_batch(bits, batch)
        and Wire.reset never returned :silent
        and pass.stayed_connected(bits) {
      result.refused.has(bits) or Serial.from_bits(bits) is not none
    }
  }

  // No probe is reported twice.
  claim if succeeds {
    is_rising(result.probes.map(probe => probe.bits)) and is_rising(result.refused)
  }

  // Nothing outside the batch is reported, whatever the wire does.
  claim if succeeds and batch is some(wanted) {
    every probe in result.probes { probe.batch() == wanted }
      and every bits in result.refused { is_in_batch(bits, wanted) }
  }

  // If only these probes touch the wire, however they come and go, it invents no other.
  claim every serials: List<u64> {
    if succeeds and pass.saw_only(serials) {
      every probe in result.probes { serials.has(probe.bits) }
        and every bits in result.refused { serials.has(bits) }
    }
  }

  // ---- When it warns ----

  // If the whole cable drops out once a reset has been answered, it reports them all or warns.
  claim every bits: u64 {
    if succeeds and is_in_batch(bits, batch) and pass.stayed_until_outage(bits) {
      Wire.reset never returned :present or result.lost_contact or pass.was_heard(bits)
    }
  }

  // Silence after an answered reset is warned of, and an empty wire isn't.
  claim if succeeds and Wire.reset returned :silent {
    result.lost_contact == (pass.run.calls.size > 0)
  }

  // There's no warning if the batch's probes all stay connected, whatever becomes of the others.
  claim every serials: List<u64> {
    if succeeds and had_steady_batch(serials, batch) { not result.lost_contact }
  }

  // A healthy wire that has only other batches is no fault.
  claim every serials: List<u64> {
    if succeeds
        and Wire.reset never returned :silent
        and serials.size > 0
        and count_in_batch(serials, batch) == 0
        and pass.saw_only(serials)
        and every serial in serials { pass.stayed_connected(serial) } {
      result.probes.is_empty() and result.refused.is_empty() and not result.lost_contact
    }
  }

  // ---- What it costs ----

  claim terminates
  claim unshorted_resets() <= max_passes
  claim Wire.reset.calls.size <= max_passes * (max_retries + 1)

  // Every slot belongs to a pass, and each pass directly follows a reset of its own.
  claim never uses Wire.slot except [pass.run]
  claim before pass.run(_) {
    last Wire.reset returned :present and unshorted_resets() == pass.run.calls.size + 1
  }

  // If only these probes touch the wire, however they come and go, it takes at most one pass for
  // each that's in the batch. A wire with none of those takes one too.
  claim every serials: List<u64> {
    if pass.saw_only(serials) { unshorted_resets() <= max(count_in_batch(serials, batch), 1) }
  }

  // If the batch's all stay connected too, each pass finds one.
  claim every serials: List<u64> {
    if succeeds and had_steady_batch(serials, batch) {
      unshorted_resets() == result.probes.size + result.refused.size
    }
  }

  // ---- When it fails ----

  // It puts up with max_retries setbacks in a row, and stops at the next, which names the error.
  claim before Wire.reset() { setbacks_in_a_row() <= max_retries }
  claim (fails :shorted or fails :noisy) == (setbacks_in_a_row() > max_retries)
  claim (fails :shorted) == (last Wire.reset returned :shorted)

  // So it takes more than max_retries ticks of shorts to fail it that way, since each setback is a
  // shorted reset, or a pass with a slot that the probes don't account for.
  claim every serials: List<u64> {
    if fails :shorted or fails :noisy {
      shorted_resets() + pass.disturbed_passes(serials) > max_retries
    }
  }

  // Otherwise it fails only once all its passes are used.
  claim if fails :too_many_passes(_) { pass.run.calls.size == max_passes }

  // Probes that come and go aren't noise, and can't use up passes that allow one for each.
  claim every serials: List<u64> {
    if pass.saw_only(serials) { never fails :noisy }
  }

  claim every serials: List<u64> {
    if pass.saw_only(serials) and fails :too_many_passes(_) {
      max_passes < max(count_in_batch(serials, batch), 1)
    }
  }

  var survey = Survey {}, floor: u64 = 0, forks: u64 = 0, passes = 0, retries_left = max_retries
  proof walk.first_branch_is_the_whole_tree(batch)
  while passes < max_passes {
    decreases (max_passes - passes, retries_left)
    invariant 0 <= passes <= max_passes and has_run(passes)
    invariant 0 <= retries_left <= max_retries and setbacks_in_a_row() == max_retries - retries_left
    invariant Wire.reset.calls.size
      <= passes * (max_retries + 1)
        + if passes < max_passes { max_retries - retries_left } else { 0 }
    invariant if passes == max_passes { not last Wire.reset returned :shorted }
    invariant every serials: List<u64> {
      max_retries - retries_left <= shorted_resets() + pass.disturbed_passes(serials)
    }

    invariant floor == 0 or is_in_batch(floor, batch)
    invariant every bits: u64 {
      if pass.was_heard(bits) { is_in_batch(bits, batch) }
    }

    invariant survey.is_done_below(batch, floor)
    invariant survey.has_wasted_no_pass(batch, floor, forks, passes)

    match Wire.reset() {
      :present => passes += 1
      :silent => {
        // Silence at the start is an empty wire.
        if passes > 0 { survey.lost_contact = true }
        return survey
      }
      :shorted => {
        retries_left = Size.of(retries_left - 1) else fail SearchError.shorted
        continue
      }
    }

    outcome = pass.run(floor, forks, batch)
    if outcome.lost_contact { survey.lost_contact = true }
    if outcome.is_spoiled {
      retries_left = Size.of(retries_left - 1) else fail SearchError.noisy
      continue
    }

    retries_left = max_retries
    if outcome.bits is some(bits) { survey.record(bits) }
    proof walk.each_pass_takes_a_probe(batch, floor, outcome.next_floor else floor)
    floor = outcome.next_floor else return survey
    forks = outcome.forks
  }

  fail SearchError.too_many_passes(max_passes)
}

internal spec fn shorted_resets() -> Int { Wire.reset.calls.count(call => call.result == :shorted) }

// Each of these began a pass or a reading, or else met silence.
internal spec fn unshorted_resets() -> Int { Wire.reset.calls.size - shorted_resets() }

// Whether only these probes touched the wire, the batch has some of them, and those all stayed
// connected.
spec fn had_steady_batch(serials: [u64], batch: Batch?) -> Bool {
  Wire.reset never returned :silent
    and count_in_batch(serials, batch) > 0
    and pass.saw_only(serials)
    and pass.batch_stayed_connected(serials, batch)
}

// How many shorted resets and spoiled passes there have been since any other pass.
spec fn setbacks_in_a_row() -> Int {
  transcript.last_setbacks(
    Wire.reset.calls.map(call => call.result),
    pass.run.calls.map(call => call.result is some(outcome) and outcome.is_spoiled),
  )
}

spec fn is_rising(serials: [u64]) -> Bool {
  every later in 0..serials.size {
    every earlier in 0..later { serials[earlier] < serials[later] }
  }
}

fn Survey.record(edit self, bits: u64) {
  if Serial.from_bits(bits) is some(found) { @probes.push(found) } else { @refused.push(bits) }
}

pub table ReadError | message: Str {
  shorted           | "the wire is shorted"
  disturbed         | "the wire didn't carry a bit that the driver sent"
  no_answer         | "the probe didn't answer, or dropped out before it had finished"
  bad_checksum      | "the reading failed its checksum"
}

pub ReadError is Shown {
  fn text(self) -> Text { @message }
}

// Asks one probe for its temperature, once. It's safe to ask again after any failure.
pub fn read_temperature(probe: Serial) -> Temperature fails ReadError uses Wire {
  claim terminates

  claim Wire.reset.calls.size == 1
  claim before Wire.slot(_) { Wire.reset returned :present }
  claim (fails :shorted) == (Wire.reset returned :shorted)

  // A temperature is given only if this probe was addressed, and the wire then carried that
  // temperature, its checksum and a sign-off.
  claim if succeeds {
    is_whole_reading(probe.bits, reading.encode(probe.bits, result), wire_slots())
  }

  // A probe that stays connected to a healthy wire gives its temperature.
  claim every actual: Temperature {
    if Wire.reset returned :present
        and is_healthy_reading(probe.bits, reading.encode(probe.bits, actual), wire_slots()) {
      succeeds and result == actual
    }
  }

  // One short, however long and wherever it falls, never gives a wrong temperature, even if the
  // probe drops out too. Nor does it give one for a probe that isn't there.
  claim every actual: Temperature {
    every stay: Int {
      if succeeds
          and has_one_short(probe.bits, reading.encode(probe.bits, actual), stay, wire_slots()) {
        result == actual and stay > 0
      }
    }
  } by {
    reading.one_short_changes_no_temperature(probe.bits, wire_slots())
  }

  match Wire.reset() {
    :present => {}
    :silent => fail ReadError.no_answer
    :shorted => fail ReadError.shorted
  }

  answer = request_reading(probe) catch _ { fail ReadError.disturbed }
  bits = answer else fail ReadError.no_answer
  reading.decode(probe.bits, bits) else fail ReadError.bad_checksum
}

// Returns none if the probe didn't sign off.
fn request_reading(probe: Serial) -> u64? {
  claim if succeeds and result is some(bits) { is_whole_reading(probe.bits, bits, wire_slots()) }
  claim every answer: u64 {
    if answer < 1 << 34 and is_healthy_reading(probe.bits, answer, wire_slots()) {
      succeeds and result == answer
    }
  }

  var exchange = Exchange()
  exchange.send(read_command, command_size)
  exchange.send(probe.bits, serial_size)
  bits = exchange.receive(reading_size)
  has_signed_off = exchange.hears_sign_off()
  proof transcript.healthy_reading_has_its_answer(probe.bits, bits, exchange.slots)
  if has_signed_off { bits } else { none }
}
