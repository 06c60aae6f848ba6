// Finds and reads the temperature probes that share one wire.

pub module

must only panic explicitly

import ./link
import ./pass
import ./protocol { command_size, read_command, reading_size, serial_size }
import ./reading
import ./serial

pub type Serial = serial.Serial
pub type ProbeId = serial.ProbeId
pub type Temperature = reading.Temperature

// What the wire did after a reset pulse.
pub type Presence = present | silent | shorted

// The wire rests high, and is low whenever the driver or any probe pulls it down.
pub port Wire {
  // Sends a reset pulse, after which every connected probe answers and waits for a command.
  // The result is :shorted if the wire doesn't come back up.
  reset() -> Presence

  // Runs one time slot, in which the driver sends a 0 by pulling the wire low, or a 1 by leaving it
  // alone. Returns the level that the wire had, where true is high.
  slot(level: Bool) -> Bool
}

// What a search found.
pub data Survey {
  // In rising order of serial number.
  probes: List<Serial> = [],

  // The bits of each serial number that failed its checksum.
  refused: List<u64> = [],
}

pub type SearchError = shorted | too_many_passes(Size)

pub SearchError is Shown {
  fn text(self) -> Text {
    match self {
      :shorted => "the wire is shorted"
      :too_many_passes(limit) => "the search didn't finish within max_passes, which is {limit}"
    }
  }
}

// Finds every probe that stays connected until the search ends, and reports each one once. A probe
// that comes or goes during the search may be reported too.
//
// A healthy wire takes one pass per probe. A broken device can look like an endless supply of
// probes, so the search fails if it needs more than max_passes.
pub fn find_probes(max_passes: Size = 100_000) -> Survey fails SearchError uses Wire {
  claim terminates
  claim Wire.reset.calls.size <= max_passes
  claim (fails :shorted) == (Wire.reset returned :shorted)
  claim if fails :too_many_passes(_) { Wire.reset.calls.size == max_passes }

  // A wire that nothing pulls low has no probes, and nor has one that stays low.
  claim if succeeds
      and (Wire.slot(true) never returned false or Wire.slot(true) never returned true) {
    result == Survey {}
  }

  // Every probe that stays connected is reported, whatever else happens on the wire.
  claim every probe: Serial {
    if succeeds and Wire.reset never returned :silent and pass.has_always_answered(probe.bits) {
      result.probes.has(probe)
    }
  }

  // No probe is reported twice.
  claim if succeeds { is_rising(result.probes) }

  var survey = Survey {}, floor: u64 = 0
  for _ in 0..max_passes {
    invariant is_rising(survey.probes) and every found in survey.probes { found.bits < floor }
    invariant every probe: Serial {
      if probe.bits < floor and pass.has_always_answered(probe.bits) { survey.probes.has(probe) }
    }

    match Wire.reset() {
      :present => {}
      :silent => return survey
      :shorted => fail SearchError.shorted
    }

    // A disturbed pass is run again from the same floor.
    outcome = pass.run(floor) catch _ { continue }
    if outcome.bits is some(bits) { survey.record(bits) }
    floor = outcome.next_floor else return survey
  }

  fail SearchError.too_many_passes(max_passes)
}

spec fn is_rising(probes: [Serial]) -> Bool {
  every later in 0..probes.size {
    every earlier in 0..later { probes[earlier].bits < probes[later].bits }
  }
}

fn Survey.record(edit self, bits: u64) {
  if Serial.from_bits(bits) is some(found) { @probes.push(found) } else { @refused.push(bits) }
}

pub table ReadError | message: Str {
  shorted           | "the wire is shorted"
  disturbed         | "something else pulled the wire low during the reading"
  no_answer         | "the probe didn't answer, or dropped out before it had finished"
  bad_checksum      | "the reading failed its checksum"
}

pub ReadError is Shown {
  fn text(self) -> Text { @message }
}

// Asks one probe for its temperature, once. It's safe to ask again after any failure.
pub fn read_temperature(probe: Serial) -> Temperature fails ReadError uses Wire {
  claim terminates

  // A temperature is given only if it came with its checksum, from a probe that then signed off.
  claim if succeeds { link.hears_sign_off returned true }
  claim if succeeds {
    last link.receive returned bits and reading.encode(probe.bits, result) == bits
  }

  match Wire.reset() {
    :present => {}
    :silent => fail ReadError.no_answer
    :shorted => fail ReadError.shorted
  }

  answer = request_reading(probe) catch _ { fail ReadError.disturbed }
  bits = answer else fail ReadError.no_answer
  reading.decode(probe.bits, bits) else fail ReadError.bad_checksum
}

// Returns none if the probe didn't sign off.
fn request_reading(probe: Serial) -> u64? {
  link.send(read_command, command_size)
  link.send(probe.bits, serial_size)
  bits = link.receive(reading_size)
  if link.hears_sign_off() { bits } else { none }
}
