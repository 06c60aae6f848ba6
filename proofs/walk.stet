// The facts about bits that a walk's claims rest on.

part of walk

// The two sides of a fork are ranges of serial numbers, which meet at the start of the 1 branch.
proof fn fork_parts_the_branch(walk: Walk, place: Place, one_branch: u64) {
  require (walk.path & low_bits(place + 1)) == 0, one_branch == (walk.path | (u64(1) << place))

  claim every bits: u64 {
    if walk.leads_to(bits, place + 1) and has_bit(bits, place) {
      one_branch <= bits <= branch_end(one_branch)
    }
  } by bits

  claim every bits: u64 {
    if walk.leads_to(bits, place + 1) and not has_bit(bits, place) {
      walk.path <= bits < one_branch
    }
  } by bits

  claim if walk.path < walk.floor < one_branch { branch_end(walk.floor) < one_branch } by bits
}

pub proof fn first_branch_is_the_whole_tree() {
  claim every serials: List<u64> { is_occupied(serials, 0) == (serials.size > 0) }
}

pub proof fn each_pass_takes_a_probe(floor: u64, next: u64) {
  claim every serials: List<u64> {
    if is_occupied(serials, floor) and is_progress(serials, floor, next) {
      serials.count(serial => serial < floor)
        < serials.count(serial => serial < next)
        < serials.size
    }
  }
}
