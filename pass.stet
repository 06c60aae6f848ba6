// One pass of a search, from its command to the bottom of the tree.

import ./link { Disturbed, Exchange }
import ./protocol { command_size, search_command, serial_size }
import ./walk { Branches, Walk }

pub data Pass {
  // The serial number that the pass reached, not yet checked. This is none for a dead branch.
  bits: u64?,
  next_floor: u64?,
}

// What it means for the probe with this serial number to have stayed connected: whenever the bits
// chosen in a pass matched its own, its next bit was heard, and in the end so was its sign-off.
pub spec fn has_always_answered(serial: u64) -> Bool {
  sent_its_bits = every Walk.choose(walk, place, branches) returned _ {
    if walk.leads_to(serial, place + 1) { branches.include(serial, place) }
  }

  signed_off = every confirm(_, path) returned confirmed {
    if path == serial { confirmed is not none }
  }

  sent_its_bits and signed_off
}

// Looks for the lowest serial number that isn't below the floor. The wire has just been reset.
pub fn run(floor: u64) -> Pass fails Disturbed {
  claim if succeeds and result.bits is some(bits) { floor <= bits }
  claim if succeeds and result.next_floor is some(next) {
    floor < next and (result.bits else 0) < next
  }

  claim every serial: u64 {
    if succeeds and floor <= serial and has_always_answered(serial) {
      result.bits == serial or (result.next_floor is some(next) and next <= serial)
    }
  }

  var exchange = Exchange()
  exchange.send(search_command, command_size)

  var walk = Walk(floor)
  for place in reverse 0..serial_size {
    invariant walk.floor == floor and walk.is_in_order(place)
    invariant every serial: u64 {
      if floor <= serial and has_always_answered(serial) {
        walk.leads_to(serial, place) or walk.defers(serial)
      }
    }

    bit = walk.choose(place, read_branches(edit exchange))
      else return Pass { bits: none, next_floor: walk.next_floor }
    exchange.send_bit(bit)
  }

  Pass { bits: confirm(edit exchange, walk.path), next_floor: walk.next_floor }
}

// Each probe sends its bit and then the complement, so a 0 pulls the first slot low, and a 1 the
// second.
fn read_branches(edit exchange: Exchange) -> Branches {
  zero = exchange.is_pulled_low()
  one = exchange.is_pulled_low()
  Branches { zero, one }
}

// Returns the path if a probe is still there at the end of it.
fn confirm(edit exchange: Exchange, path: u64) -> u64? fails Disturbed {
  if exchange.hears_sign_off() { path } else { none }
}
