// The facts about bits that a walk's claims rest on.

part of walk

// The two sides of a fork are ranges of serial numbers, which meet at the start of the 1 branch.
proof fn fork_parts_the_branch(walk: Walk, place: Place, one_branch: u64) {
  require (walk.path & low_bits(place + 1)) == 0, one_branch == (walk.path | (u64(1) << place))

  claim every bits: u64 {
    if walk.leads_to(bits, place + 1) and has_bit(bits, place) {
      one_branch <= bits <= branch_end(one_branch)
    }
  } by bits

  claim every bits: u64 {
    if walk.leads_to(bits, place + 1) and not has_bit(bits, place) {
      walk.path <= bits < one_branch
    }
  } by bits

  claim if walk.path < walk.floor < one_branch { branch_end(walk.floor) < one_branch } by bits
}

pub proof fn first_branch_is_the_whole_tree(batch: Batch?) {
  claim branch_end(0) == u64.max_value()
  claim every serials: List<u64> {
    is_occupied(serials, batch, 0) == (count_in_batch(serials, batch) > 0)
  }

  claim every serials: List<u64> { are_real_forks(serials, 0, 0) }
}

// A batch is the branch that its 16 bits lead to. Each of them silences the probes that differ.
pub proof fn way_to_batch(batch: Batch, place: Place) {
  require place >= bits_below_batch

  spec way = Walk(batch)
  claim every bits: u64 {
    way.leads_to(bits, place)
      == (way.leads_to(bits, place + 1)
        and has_bit(bits, place) == has_bit(batch, place - bits_below_batch))
  } by bits

  claim every bits: u64 {
    if is_in_batch(bits, batch) { way.leads_to(bits, place) }
  } by bits
}

pub spec fn count_below(serials: [u64], batch: Batch?, floor: u64) -> Int {
  serials.count(serial => is_in_batch(serial, batch) and serial < floor)
}

pub proof fn each_pass_takes_a_probe(batch: Batch?, floor: u64, next: u64) {
  claim every serials: List<u64> {
    if is_occupied(serials, batch, floor) and is_progress(serials, batch, floor, next) {
      count_below(serials, batch, floor)
        < count_below(serials, batch, next)
        < count_in_batch(serials, batch)
    }
  }
}

// Until the path rises above the floor, it's the way to the floor.
proof fn floor_is_ahead(walk: Walk, place: Place) {
  require walk.is_in_order(place + 1)

  claim every bits: u64 {
    if walk.path <= walk.floor and is_past_fork(bits, walk.floor, place) {
      walk.leads_to(bits, place + 1)
    }
  } by bits

  claim every bits: u64 {
    if walk.path < walk.floor < (walk.path | (u64(1) << place))
        and walk.floor <= bits <= branch_end(walk.floor) {
      walk.leads_to(bits, place + 1) and not has_bit(bits, place)
    }
  } by bits
}

pub proof fn forks_stay_real(before: Walk, after: Walk, place: Place) {
  require before.has_forks_behind(place + 1)
  require ((after.path ^ before.path) & ~low_bits(place + 1)) == 0
  require after.forks == before.forks or after.forks == (before.forks | (u64(1) << place))

  claim every serials: List<u64> {
    if are_real_forks(serials, before.path, before.forks)
        and (after.forks == before.forks
          or any serial in serials { is_past_fork(serial, before.path, place) }) {
      are_real_forks(serials, after.path, after.forks)
    }
  }
}

pub proof fn forks_lead_to_next_floor(walk: Walk, undecided: Int) {
  require walk.has_forks_behind(undecided)

  claim every serials: List<u64> {
    if are_real_forks(serials, walk.path, walk.forks) and walk.next_floor is some(next) {
      are_real_forks(serials, next, walk.forks)
    }
  }
}
