// What holds between the bits of a pass, and after its last. `undecided` is how many bits are still
// to be chosen.

part of pass

// Whether the walk has yet to choose a bit, and its floor is one that a search can reach.
spec fn is_new(walk: Walk) -> Bool {
  identical(walk, Walk(walk.batch, walk.floor, walk.earlier_forks))
    and (walk.floor == 0 or is_in_batch(walk.floor, walk.batch))
}

// Whether the pass has chosen all but the last `undecided` bits of the walk's path, unspoiled.
spec fn has_followed(slots: [Slot], walk: Walk, undecided: Int) -> Bool {
  slots.size == slots_until(undecided) and not is_spoiled(slots) and every serial: u64 {
    is_listening(serial, slots) == walk.leads_to(serial, undecided)
      and is_heard(serial, slots) == walk.leads_to(serial, undecided)
  }
}

// The path, all that it leads to and the next floor are in the batch.
spec fn stays_in_batch(walk: Walk, undecided: Int) -> Bool {
  is_in_batch(walk.path, walk.batch)
    and (if walk.next_floor is some(next) { is_in_batch(next, walk.batch) } else { true })
    and every serial: u64 {
      if walk.leads_to(serial, undecided) { is_in_batch(serial, walk.batch) }
    }
}

// With only probes on the wire, one of them is in the batch.
spec fn has_met_batch(slots: [Slot], batch: Batch?) -> Bool {
  every serials: List<u64> {
    if has_only(serials, slots) and serials.size > 0 { is_occupied(serials, batch, 0) }
  }
}

// Each of the batch's connected probes from the floor up is under the path, or left for later.
spec fn has_dropped_no_probe(slots: [Slot], walk: Walk, undecided: Int) -> Bool {
  every serial: u64 {
    if is_in_batch(serial, walk.batch) and walk.floor <= serial and is_connected(serial, slots) {
      walk.leads_to(serial, undecided) or walk.defers(serial)
    }
  }
}

// With only probes on the wire, each branch that's left for later has one.
spec fn has_left_real_branches(slots: [Slot], walk: Walk) -> Bool {
  every serials: List<u64> {
    if has_only(serials, slots) {
      are_real_forks(serials, walk.path, walk.forks)
        and if walk.next_floor is some(next) {
          is_progress(serials, walk.batch, walk.floor, next)
        } else {
          true
        }
    }
  }
}

// Whether just these probes are on the wire, and all that the walk expects are still connected.
spec fn is_undisturbed(serials: [u64], slots: [Slot], walk: Walk) -> Bool {
  is_healthy_pass(serials, walk.batch, slots)
    and is_all_there(serials, walk.batch, walk.floor, walk.earlier_forks)
}

// If so, no branch has been missed, and the path leads to a probe in the floor's own branch.
spec fn is_on_course(slots: [Slot], walk: Walk, undecided: Int) -> Bool {
  every serials: List<u64> {
    if is_undisturbed(serials, slots, walk) {
      not walk.has_missed_branch and any serial in serials {
        walk.floor <= serial <= branch_end(walk.floor) and walk.leads_to(serial, undecided)
      }
    }
  }
}

// The next floor is in the batch, and isn't below this one. With only probes on the wire, there's
// one to come back for, there and at each fork on the way.
spec fn has_sound_next_floor(slots: [Slot], walk: Walk) -> Bool {
  next = walk.next_floor else return true
  walk.floor <= next and is_in_batch(next, walk.batch) and every serials: List<u64> {
    if has_only(serials, slots) {
      is_progress(serials, walk.batch, walk.floor, next)
        and are_real_forks(serials, next, walk.forks)
    }
  }
}

// Something disturbed the pass, and each connected probe that it was to find is left for later.
spec fn is_fair_to_stop(slots: [Slot], walk: Walk) -> Bool {
  every serials: List<u64> { not is_undisturbed(serials, slots, walk) } and every serial: u64 {
    if is_in_batch(serial, walk.batch) and walk.floor <= serial and is_connected(serial, slots) {
      walk.defers(serial)
    }
  }
}
