// One pass of a search, from its command to the bottom of the tree.

part proofs/pass

import ./link { Disturbed, Exchange }
import ./probefinder { Batch, Wire }
import ./protocol { bits_below_batch, command_size, has_bit, search_command, serial_size }
import ./transcript {
  Slot, awaits_choice, has_only, is_connected, is_connected_until_outage, is_healthy_pass, is_heard,
  is_in_batch, is_listening, is_spoiled, is_whole_pass, search_role, slots_per_pass, slots_until,
  wire_slots,
}
import ./walk {
  Branches, Walk, are_real_forks, branch_end, first_branch_is_the_whole_tree,
  forks_lead_to_next_floor, forks_stay_real, is_all_there, is_occupied, is_progress, way_to_batch,
}

pub data Pass {
  // The serial number that the pass reached, not yet checked. This is none for a dead branch.
  bits: u64?,
  next_floor: u64?,

  // The places at which branches are left for later, as a bit for each.
  forks: u64,

  // The wire didn't carry a bit that the driver sent, so the pass has to be run again.
  is_spoiled: Bool = false,

  // No probe answered where the pass had reason to expect one.
  lost_contact: Bool,
  slots: ProofOnly<List<Slot>>,
}

// Whether the probe with this serial number was connected during every pass so far.
pub spec fn stayed_connected(serial: u64) -> Bool {
  every run(_) returned pass { is_connected(serial, pass.slots) }
}

// Whether each of these probes that's in the batch was.
pub spec fn batch_stayed_connected(serials: [u64], batch: Batch?) -> Bool {
  every serial in serials {
    if is_in_batch(serial, batch) { stayed_connected(serial) }
  }
}

// Like stayed_connected, except that the whole cable may have dropped out during any pass.
pub spec fn stayed_until_outage(serial: u64) -> Bool {
  every run(_) returned pass { is_connected_until_outage(serial, pass.slots) }
}

// Whether some pass so far has heard this serial number to the end.
pub spec fn was_heard(serial: u64) -> Bool {
  any run(_) returned pass { is_whole_pass(serial, pass.slots) }
}

// Whether nothing but these probes has touched the wire in any pass so far.
pub spec fn saw_only(serials: [u64]) -> Bool {
  every run(_) returned pass { has_only(serials, pass.slots) }
}

// In how many passes so far something other than these probes has touched the wire.
pub spec fn disturbed_passes(serials: [u64]) -> Int {
  run.calls.count(call => call.result is some(pass) and not has_only(serials, pass.slots))
}

// Looks for the lowest serial number that isn't below the floor, and is in the batch if there is
// one. The wire has just been reset. `earlier_forks` are the forks of the pass that set the floor.
pub fn run(floor: u64, earlier_forks: u64, batch: Batch?) -> Pass {
  proved require floor == 0 or is_in_batch(floor, batch)

  claim result.slots == wire_slots() and result.slots.size <= slots_per_pass()
  claim never uses Wire.reset

  // A pass is spoiled just when the wire changed one of the driver's bits, which no probe does.
  claim result.is_spoiled == is_spoiled(result.slots)
  claim if result.is_spoiled { result.bits is none }
  claim every serials: List<u64> {
    if has_only(serials, result.slots) { not result.is_spoiled }
  }

  // It gives a serial number just when it has heard one to the end.
  claim if result.bits is some(bits) { is_whole_pass(bits, result.slots) }
  claim every serial: u64 {
    if is_whole_pass(serial, result.slots) { result.bits == serial }
  }

  claim if result.bits is some(bits) { floor <= bits and is_in_batch(bits, batch) }
  claim if result.next_floor is some(next) {
    floor <= next
      and (next == 0 or is_in_batch(next, batch))
      and (if result.bits is some(bits) { bits < next } else { true })
  }

  // A connected probe of the batch is either reached or left for a later pass.
  claim every serial: u64 {
    if is_in_batch(serial, batch) and floor <= serial and is_connected(serial, result.slots) {
      result.bits == serial or (result.next_floor is some(next) and next <= serial)
    }
  }

  // A pass that hears no serial number warns, unless it's to be run again, or it's the first, and
  // no outage can explain why the batch wasn't there. One that hears the sign-off met no outage.
  claim result.bits is not none
    or result.is_spoiled
    or result.lost_contact
    or (batch is not none and floor == 0 and result.next_floor is none and every serial: u64 {
      if is_in_batch(serial, batch) { not is_connected_until_outage(serial, result.slots) }
    })

  claim every serial: u64 {
    if result.bits is not none and is_connected_until_outage(serial, result.slots) {
      is_connected(serial, result.slots)
    }
  }

  // If there are only probes on the wire, it invents none, and it isn't wasted.
  claim every serials: List<u64> {
    if has_only(serials, result.slots) and result.bits is some(bits) { serials.has(bits) }
  }

  claim every serials: List<u64> {
    if has_only(serials, result.slots) and result.next_floor is some(next) {
      is_progress(serials, batch, floor, next) and are_real_forks(serials, next, result.forks)
    }
  }

  // If the batch's are all still connected, it reaches one and doesn't warn.
  claim every serials: List<u64> {
    if is_healthy_pass(serials, batch, result.slots)
        and is_all_there(serials, batch, floor, earlier_forks) {
      result.bits is not none and not result.lost_contact
    }
  }

  // Nor does the first pass warn if there are only other batches, and they're all still connected.
  claim every serials: List<u64> {
    if floor == 0
        and serials.size > 0
        and not is_occupied(serials, batch, 0)
        and is_healthy_pass(serials, none, result.slots) {
      not result.lost_contact
    }
  }

  var exchange = Exchange(), walk = Walk(batch, floor, earlier_forks)
  ending = search(edit exchange, edit walk) catch _ { :spoiled }

  // A spoiled pass is run again from the same floor, and the forks that it saw may be noise.
  is_spoiled = ending == :spoiled
  Pass {
    bits: if ending == :signed_off { walk.path } else { none },
    next_floor: if is_spoiled { floor } else { walk.next_floor },
    forks: if is_spoiled { earlier_forks } else { walk.forks },
    is_spoiled,
    lost_contact: walk.has_missed_branch or ending == :went_quiet,
    slots: exchange.slots,
  }
}

type Ending =
  | signed_off    // A probe was there at the end of the path.
  | went_quiet    // No probe answered where one should have.
  | batch_absent  // The wire has only other batches' probes.
  | spoiled

// Runs a pass's slots: the command, the batch's bits if there is one, the rest, and the sign-off.
fn search(edit exchange: Exchange, edit walk: Walk) -> Ending fails Disturbed {
  proved require exchange.slots.is_empty() and is_new(walk)

  exchange.send(search_command, command_size)
  proof transcript.after_command(exchange.slots)
  proof first_branch_is_the_whole_tree(walk.batch)

  if walk.batch is some(batch) and enter_batch(edit exchange, batch) is :blocked(branches) {
    // The floor only rises once a pass has left one of the batch's branches for later.
    is_absent = walk.floor == 0 and hears_other_batch(edit exchange, branches)
    return if is_absent { :batch_absent } else { :went_quiet }
  }

  if not descend(edit exchange, edit walk) { return :went_quiet }
  if confirm(edit exchange) { :signed_off } else { :went_quiet }
}

// Chooses the rest of the path, a bit at a time. Returns false if its branch is dead.
fn descend(edit exchange: Exchange, edit walk: Walk) -> Bool fails Disturbed {
  proved require is_new(walk) and has_followed(exchange.slots, walk, walk.depth())
  proved require has_met_batch(exchange.slots, walk.batch)

  claim exchange.slots == old exchange.slots + wire_slots()
  claim exchange.slots.size <= slots_until(0)
  claim is_spoiled(exchange.slots) == fails
  claim every serials: List<u64> {
    if has_only(serials, exchange.slots) { succeeds }
  }

  claim has_met_batch(exchange.slots, walk.batch)
  claim if succeeds { has_sound_next_floor(exchange.slots, walk) }

  // If it gets to the bottom, the path is one serial number, and no lower probe was passed over.
  claim if succeeds and result {
    has_followed(exchange.slots, walk, 0)
      and walk.is_in_order(0)
      and is_in_batch(walk.path, walk.batch)
      and has_dropped_no_probe(exchange.slots, walk, 0)
      and is_on_course(exchange.slots, walk, 0)
  }

  claim if succeeds and not result { is_fair_to_stop(exchange.slots, walk) }

  proof first_branch_is_the_whole_tree(walk.batch)
  for place in reverse 0..walk.depth() {
    invariant exchange.slots == old exchange.slots + wire_slots()
    invariant walk.batch == old walk.batch and walk.floor == old walk.floor
    invariant walk.earlier_forks == old walk.earlier_forks
    invariant has_followed(exchange.slots, walk, place)
    invariant walk.is_in_order(place) and walk.has_forks_behind(place)
    invariant stays_in_batch(walk, place)
    invariant has_met_batch(exchange.slots, walk.batch)
    invariant has_dropped_no_probe(exchange.slots, walk, place)
    invariant has_left_real_branches(exchange.slots, walk)
    invariant is_on_course(exchange.slots, walk, place)

    spec before = walk
    proof forks_lead_to_next_floor(walk, place + 1)
    branches = read_branches(edit exchange)

    // While nothing disturbs the pass, every probe under the path answers.
    prove every serials: List<u64> {
      if is_undisturbed(serials, exchange.slots, walk) {
        every serial in serials {
          if walk.leads_to(serial, place + 1) { branches.include(serial, place) }
        }
      }
    }

    // With only probes on the wire, a 0 comes from one of them.
    prove every serials: List<u64> {
      if has_only(serials, exchange.slots) and branches.zero {
        any serial in serials {
          walk.leads_to(serial, place + 1) and not has_bit(serial, place)
        }
      }
    }

    walk.check_branches(place, branches)
    prove is_on_course(exchange.slots, walk, place + 1)
    bit = walk.choose(place, branches) else return false
    proof forks_stay_real(before, walk, place)
    prove is_on_course(exchange.slots, walk, place)
    exchange.send_bit(bit)
  }

  proof forks_lead_to_next_floor(walk, 0)
  true
}

// A pass is blocked if no probe has one of its batch's bits. It then has the answers at that place.
type Entry = entered | blocked(Branches)

// Silences the other batches, by choosing the bits that name this one.
fn enter_batch(edit exchange: Exchange, batch: Batch) -> Entry fails Disturbed {
  proved require has_followed(exchange.slots, Walk(batch), serial_size)

  claim exchange.slots == old exchange.slots + wire_slots()
  claim exchange.slots.size <= slots_until(bits_below_batch)
  claim is_spoiled(exchange.slots) == fails
  claim every serials: List<u64> {
    if has_only(serials, exchange.slots) { succeeds }
  }

  // If it gets there, just the batch is listening, and one of its probes has answered.
  claim if succeeds and result is :entered {
    has_followed(exchange.slots, Walk(batch), bits_below_batch)
  }

  claim every serials: List<u64> {
    if succeeds and result is :entered and has_only(serials, exchange.slots) {
      any serial in serials { is_in_batch(serial, batch) }
    }
  }

  // If not, each of the batch's probes has missed a slot. If the ones then answered, that was no
  // outage.
  claim every serial: u64 {
    if succeeds and result is :blocked(branches) and is_in_batch(serial, batch) {
      not is_connected(serial, exchange.slots)
        and not (branches.one and is_connected_until_outage(serial, exchange.slots))
    }
  }

  // It stops before a choice, and a healthy wire has a probe that's waiting for the other bit.
  claim if succeeds and result is :blocked(branches) {
    awaits_choice(exchange.slots) and not (branches.zero and branches.one)
  }

  claim every serials: List<u64> {
    if succeeds
        and result is :blocked(branches)
        and serials.size > 0
        and is_healthy_pass(serials, none, exchange.slots) {
      (branches.zero or branches.one) and any serial in serials {
        is_listening(serial, exchange.slots)
          and search_role(serial, exchange.slots.size) == :expects(branches.one)
      }
    }
  }

  for place in reverse bits_below_batch..serial_size {
    invariant exchange.slots == old exchange.slots + wire_slots()
    invariant has_followed(exchange.slots, Walk(batch), place)
    invariant every serials: List<u64> {
      if has_only(serials, exchange.slots) and (place < serial_size or serials.size > 0) {
        any serial in serials { is_listening(serial, exchange.slots) }
      }
    }

    proof way_to_batch(batch, place)
    bit = has_bit(batch, place - bits_below_batch)
    branches = read_branches(edit exchange)
    if not (if bit { branches.one } else { branches.zero }) { return :blocked(branches) }
    exchange.send_bit(bit)
  }

  :entered
}

// Whether another batch's probe was still answering after the slot that the batch left high. If
// not, the whole cable may have dropped out, and that slot shows nothing.
fn hears_other_batch(edit exchange: Exchange, branches: Branches) -> Bool fails Disturbed {
  proved require awaits_choice(exchange.slots)
    and exchange.slots.size <= slots_until(bits_below_batch)

  spec before = old exchange.slots
  claim exchange.slots == before + wire_slots()

  // It goes at most one bit further.
  claim exchange.slots.size <= slots_until(bits_below_batch - 1)
  claim is_spoiled(exchange.slots) == (fails or is_spoiled(before))
  claim every serials: List<u64> {
    if has_only(serials, exchange.slots) { has_only(serials, before) and succeeds }
  }

  claim every serial: u64 {
    if is_connected(serial, exchange.slots) { is_connected(serial, before) }
  }

  // It's true only if there was no outage, and it is if a probe with a 0 is still connected.
  claim every serial: u64 {
    if succeeds and result and is_connected_until_outage(serial, exchange.slots) {
      is_connected(serial, before) or (branches.one and is_connected_until_outage(serial, before))
    }
  }

  claim if not branches.zero { succeeds and result == branches.one }
  claim every serial: u64 {
    if succeeds
        and branches.zero
        and is_listening(serial, before)
        and search_role(serial, before.size) == :expects(false)
        and is_connected(serial, exchange.slots) {
      result
    }
  }

  if not branches.zero { return branches.one }

  // The zeros answered first, so they have to answer again.
  exchange.send_bit(false)
  next = read_branches(edit exchange)
  next.zero or next.one
}

// Each probe sends its bit and then the complement, so a 0 pulls the first slot low, and a 1 the
// second.
fn read_branches(edit exchange: Exchange) -> Branches {
  claim exchange.slots == old exchange.slots + wire_slots()
  claim exchange.slots
    == old exchange.slots
      + [Slot { sent: true, level: not result.zero }]
      + [Slot { sent: true, level: not result.one }]

  zero = exchange.is_pulled_low()
  one = exchange.is_pulled_low()
  Branches { zero, one }
}

// Whether a probe is still there at the end of the path.
fn confirm(edit exchange: Exchange) -> Bool fails Disturbed {
  proved require exchange.slots.size == slots_until(0)

  claim exchange.slots == old exchange.slots + wire_slots()
    and exchange.slots.size <= slots_per_pass()
  claim is_spoiled(exchange.slots) == (fails or is_spoiled(old exchange.slots))
  claim every serial: u64 {
    is_whole_pass(serial, exchange.slots)
      == (succeeds and result and is_heard(serial, old exchange.slots))
  }

  claim every serial: u64 {
    if succeeds and is_connected(serial, exchange.slots) {
      is_connected(serial, old exchange.slots)
        and (result or not is_listening(serial, old exchange.slots))
    }
  }

  claim every serial: u64 {
    if succeeds and result and is_connected_until_outage(serial, exchange.slots) {
      is_connected(serial, exchange.slots)
    }
  }

  claim every serials: List<u64> {
    if has_only(serials, exchange.slots) {
      has_only(serials, old exchange.slots)
        and succeeds
        and (not result or any serial in serials { is_listening(serial, old exchange.slots) })
    }
  }

  exchange.hears_sign_off()
}
