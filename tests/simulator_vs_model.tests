// Compares the simulator with a slow and plain one, in which every probe listens for itself.

import probefinder { Presence, Serial, Wire, find_probes, read_temperature }
import probefinder/simulator { Event, Probe, Silo }
import ./helpers { Mishap, Spot, probe }

// `heard` is every level since the last reset, or none if there hasn't been one.
type PlainProbe { probe: Probe, heard: List<Bool>? = none }

fn bits_of(number: u64, count: Int) -> List<Bool> {
  List.filled_by(count, at => ((number >> (count - 1 - at)) & 1) == 1)
}

const search_bits = bits_of(0xf0, 8)
const read_bits = bits_of(0x55, 8)

// Returns the level that the probe leaves the wire at in the next slot.
fn PlainProbe.level(self) -> Bool {
  heard = @heard else return true
  serial = bits_of(@probe.serial, 64)
  if heard.size >= 8 and heard[..8] == search_bits { return search_level(serial, heard[8..]) }
  if heard.size < 72 or heard[..72] != read_bits + serial { return true }

  value = bits_of(u16.wrap(@probe.temperature.hundredths), 16)
  answer = value + [true, false] + checksum_of(serial[..48] + value) + [true, false]
  answer.get(heard.size - 72) else true
}

fn checksum_of(message: [Bool]) -> List<Bool> {
  var crc: u16 = 0xffff
  for bit in message {
    crc = (crc <<% 1) ^ (if (crc >= 0x8000) != bit { 0x1021 } else { 0 })
  }

  bits_of(crc, 16)
}

fn search_level(serial: [Bool], heard: [Bool]) -> Bool {
  chosen = heard.size / 3
  for at in 0..min(chosen, 64) {
    if heard[3 * at + 2] != serial[at] { return true }
  }

  if chosen >= 64 { return heard.size != 3 * 64 + 1 }
  [serial[chosen], not serial[chosen], true][heard.size % 3]
}

// Passes each call to both simulators, and expects the same answer.
type Both { silo: Silo, probes: List<PlainProbe>, events: List<(Int, Event)>, tick: Int = 0 }

fn Both.new(probes: [Probe], mishaps: [Mishap]) -> Both {
  var silo = Silo(probes)
  for mishap in mishaps { silo.schedule(mishap.tick, mishap.event()) }
  Both {
    silo,
    probes: probes.map(each_probe => PlainProbe { probe: each_probe }),
    events: mishaps.map(mishap => (Int(mishap.tick), mishap.event())),
  }
}

// Starts a tick, and returns whether the wire is shorted during it.
fn Both.start_tick(edit self) -> Bool {
  var is_shorted = false
  for (tick, event) in @events {
    match event {
      :unplug(serial) => if tick == @tick { @probes.retain(plain => plain.probe.serial != serial) }
      :plug(plugged) => if tick == @tick { @probes.push(PlainProbe { probe: plugged }) }
      :short(ticks) => if tick <= @tick < tick + ticks { is_shorted = true }
    }
  }

  @tick += 1
  is_shorted
}

Both is Wire {
  fn reset(edit self) -> Presence {
    is_shorted = @start_tick()
    for edit plain in @probes { plain.heard = [] }
    presence: Presence = if is_shorted {
      :shorted
    } else if @probes.is_empty() {
      :silent
    } else {
      :present
    }

    with Wire = edit @silo { expect Wire.reset() == presence }
    presence
  }

  fn slot(edit self, level: Bool) -> Bool {
    is_shorted = @start_tick()
    wire_level = level and not is_shorted and @probes.all(plain => plain.level())
    for edit plain in @probes {
      if edit plain.heard is some(heard) { heard.push(wire_level) }
    }

    with Wire = edit @silo { expect Wire.slot(level) == wire_level }
    wire_level
  }
}

type Spots = List<Spot> where it.size <= 8

test "the simulator agrees with the plain model in a search" (spots: Spots, mishaps: List<Mishap>) {
  with Wire = Both(spots.map(spot => probe(spot.id, spot.hundredths)), mishaps) {
    _ = find_probes() catch :shorted | :noisy { return }
  }
}

test "the simulator agrees with the plain model in readings" (spots: Spots, mishaps: List<Mishap>) {
  with Wire = Both(spots.map(spot => probe(spot.id, spot.hundredths)), mishaps) {
    for spot in Spot.all[..] + Spot.all {
      _ = read_temperature(Serial(spot.id)) catch _ { continue }
    }
  }
}
