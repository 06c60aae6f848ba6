// Remembers a silo's probes, and reads them round after round.

pub module

must only panic explicitly

import ./probefinder {
  ReadError, SearchError, Serial, Survey, Temperature, Wire, default_max_passes,
  default_max_retries, find_probes, read_temperature,
}

pub type Positive = Int where it >= 1

pub data Settings {
  // A round searches if the latest search was this many rounds ago.
  interval: Positive = 10,

  // How many readings a round may try for each probe.
  tries: Positive = 3,

  // After this many misses in a row, a probe is lost, and gets just one try in each round.
  patience: Positive = 3,

  // The search's limits. The readings put up with max_retries shorted resets in a row too.
  max_passes: Size = default_max_passes,
  max_retries: Size = default_max_retries,
}

pub type Search = skipped | finished(Survey) | failed(SearchError)
pub type Reading = temperature(Temperature) | failed(ReadError)

// How one probe stands at the end of a round.
pub data Status {
  serial: Serial,

  // This round's temperature, or else its last error.
  reading: Reading,

  // From this round or an earlier one. This is none if the probe has never given a temperature.
  last_good: Temperature?,

  // How many rounds in a row have given it no temperature.
  misses: Size,
  is_lost: Bool,
}

// What a round did. Each list is in rising order of serial number.
pub data Report {
  search: Search,

  // Every probe on the roster.
  probes: List<Status> = [],

  // The probes that this round's search added, those that became lost in this round, and the lost
  // ones that gave a temperature again.
  new: List<Serial> = [],
  lost: List<Serial> = [],
  back: List<Serial> = [],
}

// What the roster remembers of one probe.
type Member { serial: Serial, last_good: Temperature? = none, misses: Size = 0 }

// The members are in rising order of serial number.
pub type Roster {
  settings: Settings,
  members: List<Member>,

  // How many more rounds may go by without a search.
  rounds_before_search: Int = 0,
}

// The saved serial numbers may be in any order, and repeats are ignored.
pub fn Roster.new(saved: [Serial] = [], settings: Settings = Settings {}) -> Roster {
  var serials = saved.sorted()
  serials.dedup()
  Roster { settings, members: serials.map(serial => Member { serial }) }
}

// In rising order.
pub fn Roster.probes(self) -> List<Serial> { @members.map(member => member.serial) }

// Takes a probe off the roster, with its history. It does nothing if the probe isn't on it.
pub fn Roster.forget(edit self, probe: Serial) {
  if @position_of(probe) is some(at) { _ = @members.remove(at) }
}

// Searches if that's due or forced, and then reads every probe on the roster. It never fails, since
// whatever goes wrong is in the report.
pub fn Roster.run_round(edit self, force_search: Bool = false) -> Report uses Wire {
  var report = Report { search: :skipped }
  if force_search or @members.is_empty() or @rounds_before_search == 0 {
    report.search = search(@settings)
    if report.search is :finished(survey) { report.new = @admit(survey.probes) }
    @rounds_before_search = if report.needs_another_search() { 0 } else { @settings.interval - 1 }
  } else {
    @rounds_before_search -= 1
  }

  var has_given_up = false
  for edit member in @members {
    was_lost = member.is_lost(@settings)
    reading: Reading = if has_given_up {
      :failed(:shorted)
    } else {
      take_reading(member.serial, if was_lost { 1 } else { @settings.tries }, @settings.max_retries)
    }

    has_given_up = reading == :failed(:shorted)
    status = member.record(reading, @settings)
    report.probes.push(status)
    if status.is_lost and not was_lost { report.lost.push(member.serial) }
    if was_lost and not status.is_lost { report.back.push(member.serial) }
  }

  report
}

fn search(settings: Settings) -> Search {
  survey = find_probes(settings.max_passes, settings.max_retries) catch error {
    return :failed(error)
  }

  :finished(survey)
}

// A warning counts only while searches still add probes, since noise raises many false ones.
fn Report.needs_another_search(self) -> Bool {
  match @search {
    :skipped => false
    :finished(survey) => survey.lost_contact and not @new.is_empty()
    :failed(_) => true
  }
}

// Adds the probes that aren't on the roster yet, and returns them.
fn Roster.admit(edit self, found: [Serial]) -> List<Serial> {
  new = found.filter(probe => @position_of(probe) is none)
  @members.append(new.map(serial => Member { serial }))
  @members.sort_by(member => member.serial)
  new
}

// Returns the first temperature, or else the last error. That's :shorted only if more than
// max_retries resets in a row were. Otherwise the last reset wasn't shorted, so the next probe's
// count of them starts at 0.
fn take_reading(probe: Serial, tries: Positive, max_retries: Size) -> Reading {
  var tries_left = tries, retries_left = max_retries
  loop {
    temperature = read_temperature(probe) catch error {
      if error == :shorted {
        retries_left = Size.of(retries_left - 1) else return :failed(error)
      } else {
        tries_left = Positive.of(tries_left - 1) else return :failed(error)
        retries_left = max_retries
      }

      continue
    }

    return :temperature(temperature)
  }
}

fn Member.is_lost(self, settings: Settings) -> Bool { @misses >= settings.patience }

// Adds a round's reading to the probe's history, and returns how it now stands.
fn Member.record(edit self, reading: Reading, settings: Settings) -> Status {
  match reading {
    :temperature(temperature) => {
      @last_good = temperature
      @misses = 0
    }
    :failed(_) => @misses += 1
  }

  Status {
    serial: @serial,
    reading,
    last_good: @last_good,
    misses: @misses,
    is_lost: @is_lost(settings),
  }
}

fn Roster.position_of(self, probe: Serial) -> Size? {
  at = @members.partition_point(member => member.serial < probe)
  if at < @members.size and @members[at].serial == probe { at } else { none }
}
