// Remembers a silo's probes, and reads them round after round.

pub module

must only panic explicitly

part roster_rules

import ./probefinder {
  Batch, ReadError, SearchError, Serial, Survey, Temperature, Wire, default_max_passes,
  default_max_retries, find_probes, read_temperature, shorted_resets, unshorted_resets,
}

pub type Positive = Int where it >= 1

pub data Settings {
  // A round searches if the latest search was this many rounds ago.
  interval: Positive = 10,

  // How many readings a round may try for each probe.
  tries: Positive = 3,

  // After this many misses in a row, a probe is lost, and gets just one try in each round.
  patience: Positive = 3,

  // The search's limits. The readings put up with max_retries shorted resets in a row too.
  max_passes: Size = default_max_passes,
  max_retries: Size = default_max_retries,

  // Every search is for this batch, so no other's probes can join. Saved ones may be of any batch.
  batch: Batch? = none,
}

pub type Search = skipped | finished(Survey) | failed(SearchError)
pub type Reading = temperature(Temperature) | failed(ReadError)

// How one probe stands at the end of a round.
pub data Status {
  serial: Serial,

  // This round's temperature, or else its last error.
  reading: Reading,

  // From this round or an earlier one. This is none if the probe has never given a temperature.
  last_good: Temperature?,

  // How many rounds in a row have given it no temperature.
  misses: Size,
  is_lost: Bool,
}

// What a round did. Each list is in rising order of serial number.
pub data Report {
  search: Search,

  // Every probe on the roster.
  probes: List<Status> = [],

  // The probes that this round's search added, those that became lost in this round, and the lost
  // ones that gave a temperature again.
  new: List<Serial> = [],
  lost: List<Serial> = [],
  back: List<Serial> = [],
}

// What the roster remembers of one probe.
type Member { serial: Serial, last_good: Temperature? = none, misses: Size = 0 }

pub type Roster {
  settings: Settings,
  members: List<Member>,

  // How many more rounds may go by without a search.
  rounds_before_search: Int = 0,
  has_finished_a_search: Bool = false,
}
  claim is_rising(@members.map(member => member.serial))
  claim 0 <= @rounds_before_search < @settings.interval

// The saved serial numbers may be in any order, and repeats are ignored.
pub fn Roster.new(saved: [Serial] = [], settings: Settings = Settings {}) -> Roster {
  claim result.settings == settings and result.rounds_before_search == 0
  claim not result.has_finished_a_search
  claim every probe: Serial { result.probes().has(probe) == saved.has(probe) }
  claim every member in result.members { member.last_good is none and member.misses == 0 }

  var serials = saved.sorted()
  serials.dedup()
  Roster { settings, members: serials.map(serial => Member { serial }) }
}

// In rising order.
pub fn Roster.probes(self) -> List<Serial> {
  claim is_rising(result)

  @members.map(member => member.serial)
}

// Takes a probe off the roster, with its history. It does nothing if the probe isn't on it.
pub fn Roster.forget(edit self, probe: Serial) {
  claim every member: Member {
    @members.has(member) == ((old @members).has(member) and member.serial != probe)
  }

  claim identical(self, Roster { ..old self, members: @members })

  if @position_of(probe) is some(at) { _ = @members.remove(at) }
}

// Searches if that's due or forced, and then reads every probe on the roster. It never fails, since
// whatever goes wrong is in the report.
pub fn Roster.run_round(edit self, force_search: Bool = false) -> Report uses Wire {
  claim terminates
  claim @settings == old @settings

  // It searches just when it's asked to, the roster is empty or the wait has run out.
  claim (result.search == :skipped)
    == (not force_search and (old @members).size > 0 and old @rounds_before_search > 0)
  claim @rounds_before_search == (old self).wait_after(result.search, result.new)
  claim @has_finished_a_search == (old @has_finished_a_search or result.search is :finished(_))
  claim result.search.is_as_run(@settings)

  // The search comes before any reading.
  claim before find_probes(_) { read_temperature never called }

  // It reports each probe on the roster once.
  claim result.probes.map(status => status.serial) == @probes()

  // No probe leaves, and just the new ones join, which are those found that weren't on the roster.
  claim every probe: Serial {
    @probes().has(probe) == ((old self).probes().has(probe) or result.new.has(probe))
  }

  claim every probe: Serial {
    result.new.has(probe)
      == (result.search is :finished(survey)
        and survey.probes.has(probe)
        and not (old self).probes().has(probe))
  }

  claim is_rising(result.new)
  claim if @settings.batch is some(wanted) {
    every probe in result.new { probe.batch() == wanted }
  }

  // A probe has a temperature just when one of this round's readings gave it, so it's never old.
  claim every status in result.probes { status.is_as_read() }

  // If no reading fails, as none does on a healthy wire, it costs one for each probe, and its
  // search.
  claim never uses Wire except [find_probes, read_temperature]
  claim find_probes.calls.size == if result.search == :skipped { 0 } else { 1 }
  claim if read_temperature never failed _ {
    read_temperature.calls.size == result.probes.size
      and every status in result.probes { status.reading is :temperature(_) }
  }

  // A probe goes without a temperature only after more than max_retries shorted resets, or once it
  // has had all its tries.
  claim every status in result.probes {
    status.reading != :failed(:shorted) or shorted_resets() > @settings.max_retries
  }

  claim every status in result.probes { status.had_its_tries(@settings) }

  // Each probe carries on from its own history, and a new one from none.
  claim every status in result.probes {
    every earlier: Member {
      if earlier.serial == status.serial and (old self).starts_with(earlier) {
        status.follows(earlier, @settings) and result.lists(status, earlier, @settings)
      }
    }
  }

  claim @members == result.probes.map(status => status.remembered())
  claim is_rising(result.lost) and is_rising(result.back)
  claim every probe in result.lost + result.back { @probes().has(probe) }

  var report = @search_if_due(force_search)

  // The search leaves each probe with the one history that it was to begin the round with.
  prove every member in @members {
    every earlier: Member {
      if earlier.serial == member.serial and (old self).starts_with(earlier) { earlier == member }
    }
  }

  @read_all(edit report)
  report
}

// Begins a round's report, with its search and the probes that the search added.
fn Roster.search_if_due(edit self, is_forced: Bool) -> Report {
  if not is_forced and not @members.is_empty() and @rounds_before_search > 0 {
    @rounds_before_search -= 1
    return Report { search: :skipped }
  }

  survey = find_probes(@settings.max_passes, @settings.max_retries, @settings.batch) catch error {
    @rounds_before_search = 0
    return Report { search: :failed(error) }
  }

  // A search can miss probes with no warning, so the roster waits only once a later one has added
  // none. The warning doesn't count, since noise raises many false ones.
  new = @admit(survey.probes)
  is_settled = @has_finished_a_search and new.is_empty()
  @rounds_before_search = if is_settled { @settings.interval - 1 } else { 0 }
  @has_finished_a_search = true
  Report { search: :finished(survey), new }
}

// Adds the probes that aren't on the roster yet, and returns them.
fn Roster.admit(edit self, found: [Serial]) -> List<Serial> {
  proved require is_rising(found)

  claim is_rising(result)
  claim every probe: Serial {
    result.has(probe) == (found.has(probe) and not (old self).probes().has(probe))
  }

  claim every probe: Serial {
    @probes().has(probe) == ((old self).probes().has(probe) or result.has(probe))
  }

  claim every member in @members { (old self).starts_with(member) }
  claim identical(self, Roster { ..old self, members: @members })

  new = found.filter(probe => @position_of(probe) is none)
  prove is_rising(new) and every probe in new {
    every member in @members { member.serial != probe }
  }

  @members.append(new.map(serial => Member { serial }))
  prove has_no_repeats(@members)
  @members.sort_by(member => member.serial)
  prove has_no_repeats(@members)
  new
}

// Reads every probe on the roster, and adds how each one stands to the round's report.
fn Roster.read_all(edit self, edit report: Report) {
  proved require report.probes.is_empty() and report.lost.is_empty() and report.back.is_empty()

  var has_given_up = false
  for at, edit member in @members {
    invariant report.probes.size == at
    invariant every later in at..@members.size { @members[later] == (old @members)[later] }
    invariant every done, status in report.probes { @members[done] == status.remembered() }

    // Each probe that's done has carried on from its own history.
    invariant every done, status in report.probes {
      status.follows((old @members)[done], @settings)
        and report.lists(status, (old @members)[done], @settings)
    }

    invariant every probe in report.lost {
      any status in report.probes { status.serial == probe }
    }

    invariant every probe in report.back {
      any status in report.probes { status.serial == probe }
    }

    invariant every done, status in report.probes { status.serial == @members[done].serial }
    invariant every read_temperature(probe) returned _ {
      any status in report.probes { status.serial == probe }
    }

    invariant if read_temperature never failed _ {
      read_temperature.calls.size == at
        and not has_given_up
        and every status in report.probes { status.reading is :temperature(_) }
    }

    invariant not has_given_up or shorted_resets() > @settings.max_retries

    was_lost = member.is_lost(@settings)
    reading: Reading = if has_given_up {
      :failed(:shorted)
    } else {
      take_reading(member.serial, if was_lost { 1 } else { @settings.tries }, @settings.max_retries)
    }

    has_given_up = reading == :failed(:shorted)
    status = member.record(reading, @settings)
    report.probes.push(status)
    if status.is_lost and not was_lost { report.lost.push(member.serial) }
    if was_lost and not status.is_lost { report.back.push(member.serial) }
  }
}

// Returns the first temperature, or else the last error. That's :shorted only if more than
// max_retries resets in a row were. Otherwise the last reset wasn't shorted, so the next probe's
// count of them starts at 0.
fn take_reading(probe: Serial, tries: Positive, max_retries: Size) -> Reading {
  claim every read_temperature(asked) returned given {
    asked == probe and result == :temperature(given)
  }

  claim if result is :temperature(temperature) {
    any read_temperature(asked) returned given { asked == probe and given == temperature }
  }

  claim if read_temperature never failed _ {
    read_temperature.calls.size == 1 and result is :temperature(_)
  }

  // It gives up only at one of its two limits, and a shorted reset isn't a try.
  claim unshorted_resets() <= tries
  claim if result is :failed(error) {
    if error == :shorted { shorted_resets() > max_retries } else { unshorted_resets() == tries }
  }

  var tries_left = tries, retries_left = max_retries
  loop {
    decreases (tries_left, retries_left)

    // Every reading so far has failed.
    invariant read_temperature never returned _

    // So only the first reading can end a call in which none fails.
    invariant read_temperature.calls.size == 0 or read_temperature failed _
    invariant unshorted_resets() == tries - tries_left
    invariant shorted_resets() >= max_retries - retries_left

    temperature = read_temperature(probe) catch error {
      if error == :shorted {
        retries_left = Size.of(retries_left - 1) else return :failed(error)
      } else {
        tries_left = Positive.of(tries_left - 1) else return :failed(error)
        retries_left = max_retries
      }

      continue
    }

    return :temperature(temperature)
  }
}

fn Member.is_lost(self, settings: Settings) -> Bool { @misses >= settings.patience }

// Adds a round's reading to the probe's history, and returns how it now stands.
fn Member.record(edit self, reading: Reading, settings: Settings) -> Status {
  match reading {
    :temperature(temperature) => {
      @last_good = temperature
      @misses = 0
    }
    :failed(_) => @misses += 1
  }

  Status {
    serial: @serial,
    reading,
    last_good: @last_good,
    misses: @misses,
    is_lost: @is_lost(settings),
  }
}

fn Roster.position_of(self, probe: Serial) -> Size? {
  claim (result is not none) == @probes().has(probe)
  claim if result is some(at) { at < @members.size and @members[at].serial == probe }

  at = @members.partition_point(member => member.serial < probe)
  if at < @members.size and @members[at].serial == probe { at } else { none }
}
