// One pass of a search, from its command to the bottom of the tree.

import ./link { Disturbed }
import ./protocol { command_size, search_command, serial_size }
import ./walk { Branches, Walk }

pub data Pass {
  // The serial number that the pass reached, not yet checked. This is none for a dead branch.
  bits: u64?,
  next_floor: u64?,
}

// Looks for the lowest serial number that isn't below the floor. The wire has just been reset.
pub fn run(floor: u64) -> Pass fails Disturbed {
  claim if succeeds and result.bits is some(bits) { floor <= bits }
  claim if succeeds and result.next_floor is some(next) {
    floor < next and (result.bits else 0) < next
  }

  link.send(search_command, command_size)

  var walk = Walk(floor)
  for place in reverse 0..serial_size {
    invariant walk.floor == floor and walk.is_in_order(place)

    bit = walk.choose(place, read_branches())
      else return Pass { bits: none, next_floor: walk.next_floor }
    link.send_bit(bit)
  }

  Pass { bits: if link.hears_sign_off() { walk.path } else { none }, next_floor: walk.next_floor }
}

// Each probe sends its bit and then the complement, so a 0 pulls the first slot low, and a 1 the
// second.
fn read_branches() -> Branches {
  zero = link.is_pulled_low()
  one = link.is_pulled_low()
  Branches { zero, one }
}
