// Remembers a silo's probes, and reads them round after round.

pub module

must only panic explicitly

import ./probefinder { Serial }

// What the roster remembers of one probe.
type Member { serial: Serial }

// The members are in rising order of serial number.
pub type Roster { members: List<Member> }

// The saved serial numbers may be in any order, and repeats are ignored.
pub fn Roster.new(saved: [Serial] = []) -> Roster {
  var serials = saved.sorted()
  serials.dedup()
  Roster { members: serials.map(serial => Member { serial }) }
}

// In rising order.
pub fn Roster.probes(self) -> List<Serial> { @members.map(member => member.serial) }

// Takes a probe off the roster, with its history. It does nothing if the probe isn't on it.
pub fn Roster.forget(edit self, probe: Serial) {
  if @position_of(probe) is some(at) { _ = @members.remove(at) }
}

fn Roster.position_of(self, probe: Serial) -> Size? {
  at = @members.partition_point(member => member.serial < probe)
  if at < @members.size and @members[at].serial == probe { at } else { none }
}
