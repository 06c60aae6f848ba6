// A roster and its silo, for tests that run rounds.

import probefinder { ProbeId, ReadError, Serial, Wire }
import probefinder/roster { Report, Roster, Settings, Status }
import probefinder/simulator { Silo }
import ./helpers { probe, serials, silo_of, survey_of, temperature_of }

// `cost` is the resets and the slots that the latest round took.
pub data Site { roster: Roster, silo: Silo, cost: (Int, Int) = (0, 0) }

pub fn Site.new(ids: [ProbeId], saved: [ProbeId] = [], settings: Settings = Settings {}) -> Site {
  Site { roster: Roster(serials(saved), settings), silo: silo_of(ids) }
}

// Probes 1, 2 and 3, on a roster that has settled.
pub fn known_site(settings: Settings = Settings {}) -> Site {
  var site = Site([1, 2, 3], settings: settings)
  site.settle([1, 2, 3])
  site
}

// Runs the two rounds in which a new roster searches, each of which has to read just these probes.
pub fn Site.settle(edit self, ids: [ProbeId]) {
  for _ in 1..=2 { expect @run_round().probes == all_read(ids) }
}

pub fn Site.run_round(edit self, force_search: Bool = false) -> Report {
  resets = @silo.resets
  slots = @silo.slots
  report = with Wire = edit @silo { @roster.run_round(force_search) }
  @cost = (@silo.resets - resets, @silo.slots - slots)
  report
}

// Ticks count from the start of the next round.
pub fn Site.plug(edit self, id: ProbeId, tick: Size = 0) { @silo.schedule(tick, :plug(probe(id))) }

pub fn Site.unplug(edit self, id: ProbeId, tick: Size = 0) {
  @silo.schedule(tick, :unplug(Serial(id).bits))
}

// The status of a probe that gave its temperature.
pub fn was_read(id: ProbeId) -> Status {
  Status {
    serial: Serial(id),
    reading: :temperature(temperature_of(id)),
    last_good: temperature_of(id),
    misses: 0,
    is_lost: false,
  }
}

// The status of a probe that gave its temperature in an earlier round, but not in this one.
pub fn missed(id: ProbeId, error: ReadError, misses: Size = 1, is_lost: Bool = false) -> Status {
  Status { ..was_read(id), reading: :failed(error), misses, is_lost }
}

// The status of a probe that has never answered a reading.
pub fn never_read(id: ProbeId, misses: Size = 1, is_lost: Bool = false) -> Status {
  Status { ..missed(id, :no_answer, misses, is_lost), last_good: none }
}

pub fn all_read(ids: [ProbeId]) -> List<Status> { ids.map(id => was_read(id)) }

// The report of a round that only read these probes.
pub fn quiet_round(ids: [ProbeId]) -> Report { Report { search: :skipped, probes: all_read(ids) } }

// The report of a round whose search found these probes, which are the whole roster.
pub fn searched_round(ids: [ProbeId], new: [ProbeId]) -> Report {
  Report { search: :finished(survey_of(ids)), probes: all_read(ids), new: serials(new) }
}
