// Reading a probe's temperature.

import probefinder { ProbeId, ReadError, Serial, Temperature, Wire, read_temperature }
import probefinder/simulator { Silo }
import ./bus_time { ticks_per_reading }
import ./helpers { probe, silo_of }

// A probe's answer follows the reset, the command and its serial number.
const answer_tick = 1 + 8 + 64

test "each probe gives its own temperature" (temperatures: Map<ProbeId, Temperature>) {
  probes = temperatures.map((id, temperature) => probe(id, temperature.hundredths))
  with Wire = Silo(probes) {
    for id, temperature in temperatures { expect read_temperature(Serial(id)) == temperature }
    expect Wire.ticks() == probes.size * ticks_per_reading
  }
}

test "a probe that isn't there gives no answer" {
  with Wire = silo_of(each<List<ProbeId>>([], [1, 3])) {
    expect read_temperature(Serial(2)) fails :no_answer
  }
}

test "a probe that drops out at any tick gives no answer" (id: ProbeId, hundredths: i16) {
  for tick in 0..ticks_per_reading {
    with Wire = Silo([probe(id, hundredths), probe(id ^ 1)]) {
      Wire.schedule(tick, :unplug(Serial(id).bits))
      expect read_temperature(Serial(id)) fails :no_answer
    }
  }
}

test "a reading that a short has changed is refused, and can be asked for again" {
  // Every bit of this temperature is a 1, so a short always changes it.
  with Wire = Silo([probe(5, hundredths: -1)]) {
    Wire.schedule(answer_tick + each(0..16), :short(each(1..=16)))
    expect read_temperature(Serial(5)) fails :bad_checksum
    expect read_temperature(Serial(5)).hundredths == -1
  }
}

test "a short of any length at any tick gives no wrong temperature" {
  // For the second id, a temperature of zero has a checksum of zero.
  (id, hundredths) = each<(ProbeId, i16)>((5, 5907), (0x84c0, 1344))
  for tick in 0..ticks_per_reading {
    for ticks in 1..=ticks_per_reading - tick {
      with Wire = Silo([probe(id, hundredths), probe(id ^ 1)]) {
        Wire.schedule(tick, :short(ticks))
        temperature = read_temperature(Serial(id)) catch _ { continue }
        expect temperature.hundredths == hundredths
      }
    }
  }
}

// Silence reads as all ones, and for this id, -0.01 degrees and its checksum are all ones too.
test "a probe that isn't there gives no temperature, even if a short looks like its sign-off" {
  with Wire = silo_of([1]) {
    Wire.schedule(ticks_per_reading - 1, :short(each(1, 1_000_000)))
    expect read_temperature(Serial(0x5438)) fails :bad_checksum
  }
}

// For this id, 17.81 degrees has a checksum of all ones.
test "a probe that drops out gives no wrong temperature, even if a short looks like its sign-off" {
  with Wire = Silo([probe(380, hundredths: 1780)]) {
    Wire.schedule(answer_tick + 15, :unplug(Serial(380).bits))
    Wire.schedule(ticks_per_reading - 1, :short(each(1, 1_000_000)))
    expect read_temperature(Serial(380)) fails :bad_checksum
  }
}

test "a lasting short is reported" with Wire = silo_of([5]) {
  (tick, error) =
    each((0, ReadError.shorted), (1, ReadError.disturbed), (answer_tick, ReadError.disturbed))
  Wire.schedule(tick, :short(1_000_000))
  expect read_temperature(Serial(5)) fails error
}

test "two probes with one serial number garble each other" {
  with Wire = Silo([probe(5, hundredths: 5907), probe(5, hundredths: -19_126)]) {
    expect read_temperature(Serial(5)) fails :bad_checksum
  }
}

expect "{ReadError.bad_checksum}" == "the reading failed its checksum"
