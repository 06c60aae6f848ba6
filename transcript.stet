// The words in which claims say what happened on the wire.
//
// This is README.md's protocol, from a probe's side. It shares no constant or helper with the
// driver or the simulator, so that a slip in one of those can't change what the claims mean.

part proofs/transcript

import ./probefinder { Presence, Wire }

// The level that the driver sent in one slot, and the level that the wire had. True is high.
pub data Slot { sent: Bool, level: Bool }

// Every slot that the function has run so far.
pub spec fn wire_slots() -> [Slot] {
  Wire.slot.calls.map(call => Slot { sent: call.args.level, level: call.result == true })
}

// What a probe does in one slot. It sends a 0 by pulling the wire low, and a 1 by leaving it alone.
// If it expects one bit and hears the other, it goes quiet until the next reset.
pub type Role = expects(Bool) | sends(Bool)

// A probe's role in a reading, `at` slots after the reset. `answer` is the 34 bits that it sends.
pub spec fn reading_role(serial: u64, answer: u64, at: Int) -> Role {
  if at < 8 { return :expects(has_bit(0x55, 7 - at)) }
  if at < 72 { return :expects(has_bit(serial, 71 - at)) }
  if at < 106 { return :sends(has_bit(answer, 105 - at)) }
  :sends(at != 107)
}

// The slot in which the driver and the probe both play their parts, and nothing else interferes.
pub spec fn Role.clean_slot(self) -> Slot {
  match self {
    :expects(bit) => Slot { sent: bit, level: bit }
    :sends(bit) => Slot { sent: true, level: bit }
  }
}

// Whether the driver addressed this probe, and then heard this answer and the sign-off.
pub spec fn is_whole_reading(serial: u64, answer: u64, slots: [Slot]) -> Bool {
  slots.size == 108
    and every at, slot in slots { slot == reading_role(serial, answer, at).clean_slot() }
}

// The level that a slot has if only the driver and this probe pull the wire low.
pub spec fn reading_level(serial: u64, answer: u64, slots: [Slot], at: Int) -> Bool {
  require 0 <= at < slots.size

  is_listening = every earlier in 0..at {
    reading_role(serial, answer, earlier) != :expects(not slots[earlier].level)
  }

  slots[at].sent and not (is_listening and reading_role(serial, answer, at) == :sends(false))
}

// Whether this probe stayed connected for all of these slots, and nothing else interfered.
pub spec fn is_healthy_reading(serial: u64, answer: u64, slots: [Slot]) -> Bool {
  every at, slot in slots { slot.level == reading_level(serial, answer, slots, at) }
}

// Whether this probe was connected for just the first `stay` slots, which may be all or none, and
// nothing else interfered but a short that held the wire low in one run of slots, of any length.
pub spec fn has_one_short(serial: u64, answer: u64, stay: Int, slots: [Slot]) -> Bool {
  any from in 0..=slots.size {
    any to in from..=slots.size { is_shorted_between(serial, answer, stay, slots, from, to) }
  }
}

pub spec fn is_shorted_between(
  serial: u64,
  answer: u64,
  stay: Int,
  slots: [Slot],
  from: Int,
  to: Int,
) -> Bool {
  every at, slot in slots {
    unshorted = if at < stay { reading_level(serial, answer, slots, at) } else { slot.sent }
    slot.level == (unshorted and not (from <= at < to))
  }
}

// Whether a search for this batch is to find this serial number. With no batch, it's to find all.
pub spec fn is_in_batch(serial: u64, batch: u16?) -> Bool {
  if batch is some(wanted) { serial >> 48 == wanted } else { true }
}

// How many of these serial numbers a search for this batch is to find.
pub spec fn count_in_batch(serials: [u64], batch: u16?) -> Int {
  claim if batch is none { result == serials.size }

  serials.count(serial => is_in_batch(serial, batch))
}

// How many slots a pass has run when this many of a serial number's 64 bits are still undecided.
// The command takes 8. Each bit then takes 3: the bit, its complement and the driver's choice.
pub spec fn slots_until(undecided: Int) -> Int { 8 + 3 * (64 - undecided) }

// How many a whole pass has, with the 2 of its sign-off.
pub spec fn slots_per_pass() -> Int { slots_until(0) + 2 }

// Whether the probes have just sent a bit and its complement, so that the driver's choice is next.
pub spec fn awaits_choice(slots: [Slot]) -> Bool {
  slots_until(64) <= slots.size < slots_until(0) and (slots.size - slots_until(64)) % 3 == 2
}

// A probe's role in a pass of a search, `at` slots after the reset.
pub spec fn search_role(serial: u64, at: Int) -> Role {
  if at < 8 { return :expects(has_bit(0xf0, 7 - at)) }
  if at >= 200 { return :sends(at != 201) }

  bit = has_bit(serial, 63 - (at - 8) / 3)
  match (at - 8) % 3 {
    0 => :sends(bit)
    1 => :sends(not bit)
    else => :expects(bit)
  }
}

// Whether the probe has heard the search command, and then only its own bits, so far.
pub spec fn is_listening(serial: u64, slots: [Slot]) -> Bool {
  opaque
  every at, slot in slots { search_role(serial, at) != :expects(not slot.level) }
}

// Whether the probe pulls the wire low in the slot that comes after these.
pub spec fn pulls_low(serial: u64, slots: [Slot]) -> Bool {
  is_listening(serial, slots) and search_role(serial, slots.size) == :sends(false)
}

// What it means for a probe to be connected during a pass: the wire is low whenever it pulls. The
// wire may do anything in the other slots.
pub spec fn is_connected(serial: u64, slots: [Slot]) -> Bool {
  opaque
  every at, slot in slots {
    if pulls_low(serial, slots[..at]) { not slot.level }
  }
}

// Whether the probe was connected, unless the whole cable dropped out: once the wire has missed one
// of its pulls, nothing but the driver pulls it low for the rest of the pass.
pub spec fn is_connected_until_outage(serial: u64, slots: [Slot]) -> Bool {
  opaque
  every at, slot in slots { slot.level == slot.sent or is_connected(serial, slots[..at]) }
}

// Whether the driver has played its part for this probe so far, and has heard each 0 that the probe
// sends. Other probes may pull the wire low where this one sends a 1.
pub spec fn is_heard(serial: u64, slots: [Slot]) -> Bool {
  opaque
  every at, slot in slots { search_role(serial, at).allows(slot) }
}

spec fn Role.allows(self, slot: Slot) -> Bool {
  slot == @clean_slot() or (self == :sends(true) and slot.sent)
}

// Whether the pass heard all 64 bits of this serial number, and then both slots of the sign-off.
pub spec fn is_whole_pass(serial: u64, slots: [Slot]) -> Bool {
  slots.size == 202 and is_heard(serial, slots) and slots[200].level
}

// Whether the wire had the level that the driver sent, except where one of these probes pulled it
// low. They may come and go, but there's no short and no other device.
pub spec fn has_only(serials: [u64], slots: [Slot]) -> Bool {
  opaque
  every at, slot in slots { is_explained(serials, slots[..at], slot) }
}

// Whether nothing but these probes touched the wire, and those in the batch all stayed connected.
pub spec fn is_healthy_pass(serials: [u64], batch: u16?, slots: [Slot]) -> Bool {
  has_only(serials, slots) and every serial in serials {
    if is_in_batch(serial, batch) { is_connected(serial, slots) }
  }
}

spec fn is_explained(serials: [u64], earlier: [Slot], slot: Slot) -> Bool {
  slot.level == slot.sent or (slot.sent and any serial in serials { pulls_low(serial, earlier) })
}

// Whether the wire changed a level that no probe has a say in: a bit that the probes expect from
// the driver, or the high slot of the sign-off.
pub spec fn is_spoiled(slots: [Slot]) -> Bool {
  opaque
  any at, slot in slots { is_drivers_slot(at) and slot.level != slot.sent }
}

spec fn is_drivers_slot(at: Int) -> Bool { search_role(0, at) is :expects(_) or at == 200 }

// How many setbacks in a row a search ends with, given what each of its resets met, and whether
// each of its passes was spoiled.
pub spec fn last_setbacks(resets: [Presence?], spoiled: [Bool]) -> Int {
  if resets.is_empty() { return 0 }

  latest = resets[resets.size - 1]
  earlier = resets[..resets.size - 1]
  if latest == :shorted { return 1 + last_setbacks(earlier, spoiled) }
  if latest == :present and spoiled.last() == true {
    return 1 + last_setbacks(earlier, spoiled[..spoiled.size - 1])
  }

  0
}
