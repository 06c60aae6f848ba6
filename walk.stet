// Chooses the way down the tree of serial numbers, for one pass of a search.
//
// A search takes serial numbers in rising order, and steers by a floor: everything below it has
// been dealt with. A pass goes to the lowest serial number that isn't below the floor, and the
// deepest branch that it passed over on the way is the next floor.
//
// Backing out of a dead branch therefore needs nothing special. The pass stops, and the next one
// starts from the branch that it last passed over.
//
// The way to the floor goes by every fork whose 1 branch is still to be searched. So a pass that's
// given the places of those forks can tell if one of the branches has emptied.

part proofs/walk

import ./protocol { Place, bits_below_batch, has_bit, serial_size }
import ./serial { Batch }
import ./transcript { count_in_batch, is_in_batch }

// Whether any listening probe has a 0 as its next bit, and whether any has a 1.
pub data Branches { zero: Bool, one: Bool }

pub type Walk {
  pub readonly batch: Batch?,
  pub readonly floor: u64,

  // The forks of the pass that set the floor.
  pub readonly earlier_forks: u64,

  // The bits that have been chosen, with zeros below them.
  pub readonly path: u64,

  // This is none if the pass has left no branch to come back for.
  pub readonly next_floor: u64? = none,

  // A bit is set for each place at which the pass has left a branch for later.
  pub readonly forks: u64 = 0,

  // A branch that an earlier pass left for later has turned out to be empty.
  pub readonly has_missed_branch: Bool = false,
}

// With a batch, the path begins with the bits that name it, and the walk stays under them.
pub fn Walk.new(batch: Batch?, floor: u64 = 0, earlier_forks: u64 = 0) -> Walk {
  path = if batch is some(wanted) { u64(wanted) << bits_below_batch } else { 0 }
  Walk { batch, floor, earlier_forks, path }
}

// How many bits it has to choose, which is all that its batch doesn't settle.
pub fn Walk.depth(self) -> Int {
  if @batch is none { serial_size } else { bits_below_batch }
}

// Whether the probe with this serial number is among those that answered at this place.
pub spec fn Branches.include(self, bits: u64, place: Place) -> Bool {
  if has_bit(bits, place) { @one } else { @zero }
}

// Returns a word whose low `count` bits are set.
pub spec fn low_bits(count: Int) -> u64 {
  if count <= 0 { 0 } else if count >= 64 { u64.max_value() } else { (u64(1) << count) - 1 }
}

// Whether these bits lie under the path, when its last `undecided` bits are still to be chosen.
pub spec fn Walk.leads_to(self, bits: u64, undecided: Int) -> Bool {
  ((bits ^ @path) & ~low_bits(undecided)) == 0
}

// Whether the path can still reach the floor, and the next floor is above all that it leads to.
pub spec fn Walk.is_in_order(self, undecided: Int) -> Bool {
  highest = @path | low_bits(undecided)
  (@path & low_bits(undecided)) == 0
    and @floor <= highest
    and (if @next_floor is some(next) { highest < next } else { true })
}

// Whether a later pass will cover these bits.
pub spec fn Walk.defers(self, bits: u64) -> Bool { @next_floor is some(next) and next <= bits }

// Every floor after the first is the start of a 1 branch. This returns the end of that branch, and
// for the first floor, the end of the whole tree.
pub spec fn branch_end(floor: u64) -> u64 {
  opaque
  floor | (floor -% 1)
}

// Whether one of these serial numbers is in the batch, and in the branch that starts at this floor.
pub spec fn is_occupied(serials: [u64], batch: Batch?, floor: u64) -> Bool {
  any serial in serials {
    is_in_batch(serial, batch) and floor <= serial <= branch_end(floor)
  }
}

// Whether a pass from `floor` is right to leave `next` for later: there's a probe to come back for,
// and it has got past another, unless its own branch had none.
pub spec fn is_progress(serials: [u64], batch: Batch?, floor: u64, next: u64) -> Bool {
  is_occupied(serials, batch, next)
    and (branch_end(floor) < next
      or any serial in serials { is_in_batch(serial, batch) and floor <= serial < next })
}

// Whether these bits are in the 1 branch of the fork at this place on the way to `goal`.
pub spec fn is_past_fork(bits: u64, goal: u64, place: Place) -> Bool {
  ((bits ^ goal) & ~low_bits(place + 1)) == 0 and has_bit(bits, place)
}

// Whether each of these forks on the way to `goal` has one of the serial numbers in its 1 branch.
pub spec fn are_real_forks(serials: [u64], goal: u64, forks: u64) -> Bool {
  opaque
  every place in 0..64 {
    if has_bit(forks, place) {
      any serial in serials { is_past_fork(serial, goal, place) }
    }
  }
}

// Whether the pass has a probe to go to, and every branch that it expects has one too.
pub spec fn is_all_there(serials: [u64], batch: Batch?, floor: u64, forks: u64) -> Bool {
  is_occupied(serials, batch, floor) and are_real_forks(serials, floor, forks)
}

// Whether the forks are all at places that have been decided, and on the way to the next floor.
pub spec fn Walk.has_forks_behind(self, undecided: Int) -> Bool {
  (@forks & low_bits(undecided)) == 0
    and if @next_floor is some(next) {
      ((next ^ @path) & ~(@forks ^ (@forks -% 1))) == 0
    } else {
      @forks == 0
    }
}

// Notes it if the answers at this place show that a branch which was left for later is empty.
pub fn Walk.check_branches(edit self, place: Place, branches: Branches) {
  proved require @is_in_order(place + 1)

  if @misses_branch(place, branches) { @has_missed_branch = true }
}

fn Walk.misses_branch(self, place: Place, branches: Branches) -> Bool {
  proved require @is_in_order(place + 1)

  // It's false so long as those branches have probes, and they answer.
  claim every serials: List<u64> {
    if result and is_all_there(serials, none, @floor, @earlier_forks) {
      any serial in serials {
        @leads_to(serial, place + 1) and not branches.include(serial, place)
      }
    }
  }

  proof floor_is_ahead(self, place)

  // No earlier pass has been above the floor.
  if @path > @floor { return false }

  is_floor_under_zero = @path < @floor < (@path | (u64(1) << place))
  (not branches.zero and is_floor_under_zero)
    or (not branches.one and has_bit(@earlier_forks, place))
}

// Returns the bit to send at this place, or none if the branch is dead. Places go from 63 to 0.
pub fn Walk.choose(edit self, place: Place, branches: Branches) -> Bool? {
  proved require @is_in_order(place + 1)

  claim @floor == old @floor
  claim if result is none { identical(self, old self) } else { @is_in_order(place) }

  // The bit that is sent is the one that is added to the path.
  claim if result is some(bit) { has_bit(@path, place) == bit }
  claim every bits: u64 {
    @leads_to(bits, place + 1) == (old self).leads_to(bits, place + 1)
  }

  claim every bits: u64 {
    if result is some(bit) {
      @leads_to(bits, place)
        == ((old self).leads_to(bits, place + 1) and has_bit(bits, place) == bit)
    }
  }

  // A probe that answers either stays on the path or is left for a later pass.
  claim every bits: u64 {
    if (old self).defers(bits) { @defers(bits) }
  }

  claim every bits: u64 {
    if @floor <= bits and @leads_to(bits, place + 1) and branches.include(bits, place) {
      @defers(bits) or (result is not none and @leads_to(bits, place))
    }
  }

  // It only leaves a branch for later at a fork, and the next floor then parts the two sides.
  claim if @next_floor != old @next_floor {
    branches.zero and branches.one and @next_floor is some(next) and every bits: u64 {
      if (old self).leads_to(bits, place + 1) {
        if has_bit(bits, place) {
          next <= bits <= branch_end(next)
        } else {
          bits < next and (@floor <= bits or branch_end(@floor) < next)
        }
      }
    }
  }

  claim if @next_floor != old @next_floor and @next_floor is some(next) {
    (old self).leads_to(next, place + 1)
  }

  // It notes just those forks.
  claim if result is some(bit) {
    @path == (old @path | (u64(bit) << place))
      and @forks == (old @forks | (u64(branches.one and not bit) << place))
  }

  claim if result is not none and (old self).has_forks_behind(place + 1) {
    @has_forks_behind(place)
  }

  // While a probe in the floor's own branch answers, the path stays in that branch.
  claim every bits: u64 {
    if @floor <= bits <= branch_end(@floor)
        and @leads_to(bits, place + 1)
        and branches.include(bits, place) {
      result is not none
        and (@leads_to(bits, place)
          or (result == false and branches.zero and every other: u64 {
            if @leads_to(other, place) { @floor <= other < bits }
          }))
    }
  }

  one_branch = @path | (u64(1) << place)
  proof fork_parts_the_branch(self, place, one_branch)

  // All of the 0 branch lies below the start of the 1 branch.
  if branches.zero and @floor < one_branch {
    if branches.one {
      @next_floor = one_branch
      @forks |= u64(1) << place
    }

    return false
  }

  if not branches.one { return none }
  @path = one_branch
  true
}
