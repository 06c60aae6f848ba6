// The words in which a roster's claims state its rules. None of this runs.

part of roster

spec fn is_rising(serials: [Serial]) -> Bool {
  every later in 0..serials.size {
    every earlier in 0..later { serials[earlier].bits < serials[later].bits }
  }
}

// How many rounds may go by without a search, after a round that did this.
spec fn Roster.wait_after(self, search: Search, new: [Serial]) -> Int {
  match search {
    :skipped => @rounds_before_search - 1
    :failed(_) => 0
    :finished(_) if not new.is_empty() or not @has_finished_a_search => 0
    :finished(_) => @settings.interval - 1
  }
}

spec fn Search.is_as_run(self, settings: Settings) -> Bool {
  match self {
    :skipped => find_probes never called
    :finished(survey) =>
      find_probes(settings.max_passes, settings.max_retries, settings.batch) returned survey
    :failed(error) =>
      find_probes(settings.max_passes, settings.max_retries, settings.batch) failed error
  }
}

// With more misses than the patience, the probe was already lost, and so was due just one try.
spec fn Status.had_its_tries(self, settings: Settings) -> Bool {
  due = if @misses > settings.patience { 1 } else { settings.tries }
  @reading is :temperature(_) | :failed(:shorted)
    or any take_reading(probe, tries, _) returned reading {
      probe == @serial and tries == due and reading == @reading
    }
}

spec fn Status.is_as_read(self) -> Bool {
  match @reading {
    :temperature(temperature) => any read_temperature(probe) returned given {
      probe == @serial and given == temperature
    }
    :failed(_) => every read_temperature(probe) returned _ { probe != @serial }
  }
}

// Whether a probe would begin a round with this history.
spec fn Roster.starts_with(self, member: Member) -> Bool {
  @members.has(member)
    or (member == Member { serial: member.serial } and not @probes().has(member.serial))
}

spec fn Status.remembered(self) -> Member {
  Member { serial: @serial, last_good: @last_good, misses: @misses }
}

spec fn Status.follows(self, earlier: Member, settings: Settings) -> Bool {
  has_history = match @reading {
    :temperature(temperature) => @last_good == temperature and @misses == 0
    :failed(_) => @last_good == earlier.last_good and @misses == earlier.misses + 1
  }

  has_history and @is_lost == (@misses >= settings.patience)
}

// Whether the probe is listed as lost, and as back, just when it should be.
spec fn Report.lists(self, status: Status, earlier: Member, settings: Settings) -> Bool {
  @lost.has(status.serial) == (status.misses == settings.patience)
    and @back.has(status.serial)
      == (earlier.misses >= settings.patience and status.reading is :temperature(_))
}

spec fn has_no_repeats(members: [Member]) -> Bool {
  every later in 0..members.size {
    every earlier in 0..later { members[earlier].serial != members[later].serial }
  }
}
