// Chooses the way down the tree of serial numbers, for one pass of a search.
//
// A search takes serial numbers in rising order, and all that it remembers between passes is a
// floor: everything below it has been dealt with. A pass goes to the lowest serial number that
// isn't below the floor, and the deepest branch that it passed over on the way is the next floor.
//
// Backing out of a dead branch therefore needs nothing special. The pass stops, and the next one
// starts from the branch that it last passed over.

import ./protocol { Place }

// Whether any listening probe has a 0 as its next bit, and whether any has a 1.
pub data Branches { zero: Bool, one: Bool }

pub type Walk {
  floor: u64,

  // The bits that have been chosen, with zeros below them.
  pub readonly path: u64 = 0,

  // This is none if the pass has left no branch to come back for.
  pub readonly next_floor: u64? = none,
}

pub fn Walk.new(floor: u64) -> Walk { Walk { floor } }

// Returns the bit to send at this place, or none if the branch is dead. Places go from 63 to 0.
pub fn Walk.choose(edit self, place: Place, branches: Branches) -> Bool? {
  one_branch = @path | (u64(1) << place)

  // All of the 0 branch lies below the start of the 1 branch.
  if branches.zero and @floor < one_branch {
    if branches.one { @next_floor = one_branch }
    return false
  }

  if not branches.one { return none }
  @path = one_branch
  true
}
