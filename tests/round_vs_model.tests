// Compares a roster with a slow and plain reading of the rules, which works everything out from its
// whole history. Each has its own silo, and the same things happen to both.

import probefinder { Batch, ProbeId, Serial, Wire, find_probes, read_temperature }
import random
import probefinder/roster { Reading, Report, Search, Settings, Status }
import probefinder/simulator { Event, Probe }
import ./bus_time { ticks_per_reading }
import ./helpers { Mishap, Spot, batch_id, batch_ids, ids_of, probe, serials }
import ./site { Site }

type Model {
  settings: Settings,
  rounds: List<Report> = [],

  // What each round gave each probe on the roster.
  readings: Map<ProbeId, List<Reading>>,
}

fn Model.is_search_due(self) -> Bool {
  previous = @rounds.last() else return true
  latest = @rounds.find_last_where(round => round.search != :skipped) else panic("none searched")
  @readings.is_empty()
    or @rounds.size - latest == @settings.interval
    or previous.search is :failed(_)
    or previous.new.size > 0
    or @rounds.find_where(round => round.search is :finished(_)) == @rounds.size - 1
}

fn Model.misses(self, id: ProbeId) -> Size {
  history = @readings.get(id) else panic("it isn't on the roster")
  history.reversed().find_where(reading => reading is :temperature(_)) else history.size
}

fn Model.is_lost(self, id: ProbeId) -> Bool { @misses(id) >= @settings.patience }

fn Model.run_round(edit self, is_asked: Bool) -> Report {
  var search = Search.skipped
  if is_asked or @is_search_due() {
    search = Search.finished(
      find_probes(@settings.max_passes, @settings.max_retries, @settings.batch)
    ) catch error {
      Search.failed(error)
    }
  }

  known = @readings.keys()
  if search is :finished(survey) {
    for serial in survey.probes { _ = @readings.get_or_insert(serial.id(), []) }
  }

  ids = @readings.keys().sorted()
  lost_before = ids.filter(id => @is_lost(id))
  var shorted_in_a_row = 0, probes = List<Status>()
  for id in ids {
    var reading = Reading.failed(:shorted), tries = 0
    while shorted_in_a_row <= @settings.max_retries
        and tries < (if lost_before.has(id) { 1 } else { @settings.tries })
        and reading is :failed(_) {
      reading = Reading.temperature(read_temperature(Serial(id))) catch error {
        Reading.failed(error)
      }

      if reading == :failed(:shorted) {
        shorted_in_a_row += 1
      } else {
        shorted_in_a_row = 0
        tries += 1
      }
    }

    edit history = @readings.get_or_insert(id, [])
    history.push(reading)
    good = history.filter_map(past => if past is :temperature(value) { value } else { none })
    probes.push(Status {
      serial: Serial(id),
      reading,
      last_good: good.last(),
      misses: @misses(id),
      is_lost: @is_lost(id),
    })
  }

  report = Report {
    search,
    probes,
    new: serials(ids.filter(id => not known.has(id))),
    lost: serials(ids.filter(id => @is_lost(id) and not lost_before.has(id))),
    back: serials(lost_before.filter(id => not @is_lost(id))),
  }

  @rounds.push(report)
  report
}

type Step = round(Bool) | forget(ProbeId) | schedule(Size, Event)

fn expect_agreement(ids: [ProbeId], saved: [ProbeId], settings: Settings, steps: [Step]) {
  var site = Site(ids, saved, settings)
  var model = Model { settings, readings: Map.of(saved, id => (id, List<Reading>())) }
  with Wire = copy site.silo {
    for step in steps {
      match step {
        :round(is_asked) => expect site.run_round(is_asked) == model.run_round(is_asked)
        :forget(id) => {
          site.roster.forget(Serial(id))
          _ = model.readings.swap_remove(id)
        }
        :schedule(after, event) => {
          site.silo.schedule(after, event)
          Wire.schedule(after, event)
        }
      }

      expect site.roster.probes() == serials(model.readings.keys().sorted())
      expect (site.silo.resets, site.silo.slots) == (Wire.resets, Wire.slots)
    }
  }
}

test "a roster agrees with the plain model in any mix of mishaps" (
  saved: List<Spot>,
  mishaps: List<Mishap>,
  max_retries: u8,
) {
  steps = mishaps.map(mishap => Step.schedule(3 * mishap.tick, mishap.event()))
    + List.filled(6, Step.round(false))
  ids = ids_of(Spot.all)
  expect_agreement(ids, ids_of(saved), Settings { max_retries }, steps)
}

test "a roster agrees with the plain model over a long season" (seed: u64) {
  run_season(seed, [0, 1, 2, 3], none)
}

test "a roster for a batch agrees with the plain model over a long season" (seed: u64) {
  run_season(seed, [batch_id(1, 1)] + batch_ids(2, [1, 2]) + [batch_id(3, 1)], 2)
}

// The probes and the limits are small, so that each limit is often reached.
fn run_season(seed: u64, ids: [ProbeId], batch: Batch?) {
  var rng = random.new(seed)
  settings = Settings {
    interval: 1 + rng.below(5),
    tries: 1 + rng.below(3),
    patience: 1 + rng.below(3),
    max_passes: rng.below(10),
    max_retries: rng.below(4),
    batch,
  }

  steps = List.filled_by(80, _ => random_step(ids[rng.below(ids.size)], edit rng))
  plugged = ids.filter(_ => rng.chance(0.7))
  expect_agreement(plugged, ids.filter(_ => rng.chance(0.3)), settings, steps)
}

fn random_step(id: ProbeId, edit rng: random.Rng) -> Step {
  // Shorts often fall on the reset of a reading.
  after = ticks_per_reading * rng.below(4)
    + if rng.chance(0.5) { 0 } else { rng.below(ticks_per_reading) }
  match rng.below(12) {
    0 => :forget(id)
    1 => :schedule(after, :unplug(Serial(id).bits))
    2 => :schedule(after, :plug(probe(id)))
    3 => :schedule(after, :plug(Probe { serial: Serial(id).bits ^ 1 }))
    4..=6 => :schedule(after, :short(1 + rng.below(5)))
    else => :round(rng.chance(0.1))
  }
}
