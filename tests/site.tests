// A roster and its silo, for tests that run rounds.

import probefinder { ProbeId, Serial, Temperature, Wire }
import probefinder/roster { Report, Roster, Settings, Status }
import probefinder/simulator { Probe, Silo }
import ./helpers { serials }

// `cost` is the resets and the slots that the latest round took.
pub data Site { roster: Roster, silo: Silo, cost: (Int, Int) = (0, 0) }

pub fn temperature_of(id: ProbeId) -> Temperature {
  Temperature { hundredths: i16.wrap(1500 + id) }
}

pub fn grain_probe(id: ProbeId) -> Probe {
  Probe { serial: Serial(id).bits, temperature: temperature_of(id) }
}

pub fn Site.new(ids: [ProbeId], saved: [ProbeId] = [], settings: Settings = Settings {}) -> Site {
  Site { roster: Roster(serials(saved), settings), silo: Silo(ids.map(id => grain_probe(id))) }
}

pub fn Site.run_round(edit self, force_search: Bool = false) -> Report {
  resets = @silo.resets
  slots = @silo.slots
  report = with Wire = edit @silo { @roster.run_round(force_search) }
  @cost = (@silo.resets - resets, @silo.slots - slots)
  report
}

// Ticks count from the start of the next round.
pub fn Site.plug(edit self, id: ProbeId, tick: Size = 0) {
  @silo.schedule(tick, :plug(grain_probe(id)))
}

pub fn Site.unplug(edit self, id: ProbeId, tick: Size = 0) {
  @silo.schedule(tick, :unplug(Serial(id).bits))
}

// The status of a probe that gave its temperature.
pub fn was_read(id: ProbeId) -> Status {
  Status { serial: Serial(id), reading: :temperature(temperature_of(id)) }
}

pub fn all_read(ids: [ProbeId]) -> List<Status> { ids.map(id => was_read(id)) }

// The report of a round that only read these probes.
pub fn quiet_round(ids: [ProbeId]) -> Report { Report { search: :skipped, probes: all_read(ids) } }
