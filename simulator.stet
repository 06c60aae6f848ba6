// A simulated grain silo, whose probes provide the Wire port.

pub module

must only panic explicitly

import ./probefinder { Presence, Temperature, Wire }
import ./protocol {
  Place, command_size, has_bit, read_command, reading_size, search_command, serial_size,
}
import ./reading

// The serial number is raw bits, so that a probe can have a damaged one.
pub data Probe { serial: u64, temperature: Temperature = Temperature { hundredths: 0 } }

// Something that happens to the wire. Its times are in ticks, and each reset or slot is one tick.
pub type Event =
  | unplug(u64)  // Disconnects whichever probes have this serial number.
  | plug(Probe)  // Connects a probe, which keeps quiet until the next reset.
  | short(Size)  // Holds the wire low for this many ticks.

// `number` is how many events had been scheduled before this one.
type Scheduled { tick: Int, number: Size, event: Event }

fn happens_before(one: Scheduled, other: Scheduled) -> Bool {
  (one.tick, one.number) < (other.tick, other.number)
}

// All the probes that are still listening have heard the same bits, so they share one phase.
type Phase =
  | idle
  | command(Incoming)
  | search_bit(Place)
  | search_complement(Place)
  | search_choice(Place)
  | address(Place)
  | reading(Place)
  | pause
  | sign_off

type Incoming { bits: u8 = 0, count: Int = 0 }

// The probes are kept in order of serial number. Those that match the bits sent so far are then one
// run of the list, and its two ends say what the whole run sends, however long it is.
pub type Silo {
  probes: List<Probe>,
  listening_from: Size = 0,
  listening_to: Size = 0,
  phase: Phase = :idle,

  // These were plugged in after the last reset.
  arrivals: List<Probe> = [],
  shorted_until: Int = 0,

  // The events that are still to come, and how many there have ever been.
  scheduled: Heap<Scheduled> = Heap(),
  event_count: Size = 0,

  // The bus time that has been used. Each pass of a search begins with one reset.
  pub readonly resets: Size = 0,
  pub readonly slots: Size = 0,
} where listening_from <= listening_to <= probes.size

pub fn Silo.new(probes: [Probe]) -> Silo {
  Silo { probes: probes.sorted_by(probe => probe.serial) }
}

// Makes the event happen once the wire has been used for `after` more ticks. Events that are due
// together happen in the order in which they were scheduled.
pub fn Silo.schedule(edit self, after: Size, event: Event) {
  @scheduled.push(Scheduled { tick: @ticks() + after, number: @event_count, event }, happens_before)
  @event_count += 1
}

pub fn Silo.ticks(self) -> Int { @resets + @slots }

pub Silo is Wire {
  fn reset(edit self) -> Presence {
    @run_due_events()
    is_shorted = @is_shorted()
    @resets += 1
    @wake_all()
    if is_shorted { :shorted } else if @probes.is_empty() { :silent } else { :present }
  }

  fn slot(edit self, level: Bool) -> Bool {
    @run_due_events()
    wire_level = level and not @is_shorted() and not @is_pulling_low()
    @slots += 1
    @phase = @hear(wire_level)
    wire_level
  }
}

fn Silo.is_shorted(self) -> Bool { @ticks() < @shorted_until }

fn Silo.run_due_events(edit self) {
  while @scheduled.peek() is some(next) and next.tick <= @ticks() {
    @scheduled.pop(happens_before)
    match next.event {
      :unplug(serial) => @unplug(serial)
      :plug(probe) => @arrivals.push(probe)
      :short(ticks) => @shorted_until = max(@shorted_until, @ticks() + ticks)
    }
  }
}

fn Silo.unplug(edit self, serial: u64) {
  @arrivals.retain(probe => probe.serial != serial)
  at = @position_of(serial)
  while at < @probes.size and @probes[at].serial == serial {
    if at < @listening_from { @listening_from -= 1 }
    if at < @listening_to { @listening_to -= 1 }
    _ = @probes.remove(at)
  }
}

fn Silo.wake_all(edit self) {
  while @arrivals.pop() is some(probe) { @probes.insert(@position_of(probe.serial), probe) }
  @listening_from = 0
  @listening_to = @probes.size
  @phase = :command(Incoming {})
}

fn Silo.position_of(self, serial: u64) -> Size {
  @probes.partition_point(probe => probe.serial < serial)
}

fn Silo.listeners(self) -> [Probe] { @probes[@listening_from..@listening_to] }

fn Silo.is_pulling_low(self) -> Bool {
  lowest = @listeners().first() else return false
  highest = @listeners().last() else return false
  match @phase {
    :search_bit(place) => not has_bit(lowest.serial, place)
    :search_complement(place) => has_bit(highest.serial, place)
    :reading(place) =>
      @listeners().any(probe => not has_bit(reading.encode(probe.serial, probe.temperature), place))
    :sign_off => true
    :idle | :command(_) | :search_choice(_) | :address(_) | :pause => false
  }
}

// Lets the listening probes hear a slot, and returns their next phase.
fn Silo.hear(edit self, level: Bool) -> Phase {
  match @phase {
    :idle => :idle
    :command(incoming) => after_command_bit(incoming, level)
    :search_bit(place) => :search_complement(place)
    :search_complement(place) => :search_choice(place)
    :search_choice(place) => {
      @silence_others(place, level)
      if place > 0 { :search_bit(place - 1) } else { :pause }
    }
    :address(place) => {
      @silence_others(place, level)
      if place > 0 { :address(place - 1) } else { :reading(reading_size - 1) }
    }
    :reading(place) => if place > 0 { :reading(place - 1) } else { :pause }
    :pause => :sign_off
    :sign_off => :idle
  }
}

fn after_command_bit(incoming: Incoming, level: Bool) -> Phase {
  bits = (incoming.bits <<% 1) | u8(level)
  if incoming.count < command_size - 1 {
    return :command(Incoming { bits, count: incoming.count + 1 })
  }

  if bits == search_command { return :search_bit(serial_size - 1) }
  if bits == read_command { :address(serial_size - 1) } else { :idle }
}

// Silences the probes whose serial number doesn't have this bit, until the next reset.
fn Silo.silence_others(edit self, place: Place, bit: Bool) {
  zeros = @listeners().partition_point(probe => not has_bit(probe.serial, place))
  if bit { @listening_from += zeros } else { @listening_to = @listening_from + zeros }
}
