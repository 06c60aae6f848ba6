// What holds between the passes of a search.

part of probefinder

// Each reset so far was shorted, or else began one of these passes.
spec fn has_run(passes: Int) -> Bool {
  pass.run.calls.size == passes
    and unshorted_resets() == passes
    and Wire.reset never returned :silent
    and (passes > 0) == (Wire.reset returned :present)
}

// The survey has just what was heard, in order, and that includes each of the batch's steady probes
// below the floor.
spec fn Survey.is_done_below(self, batch: Batch?, floor: u64) -> Bool {
  is_in_order = is_rising(@probes.map(probe => probe.bits)) and is_rising(@refused)
  is_below_floor = every probe in @probes { probe.bits < floor }
    and every bits in @refused { bits < floor }
  has_what_was_heard = every probe: Serial { @probes.has(probe) == pass.was_heard(probe.bits) }
    and every bits: u64 {
      @refused.has(bits) == (pass.was_heard(bits) and Serial.from_bits(bits) is none)
    }

  missed_none = every bits: u64 {
    if is_in_batch(bits, batch) and bits < floor and pass.stayed_connected(bits) {
      pass.was_heard(bits)
    }
  }

  warned_of_outage = @lost_contact or every bits: u64 {
    if is_in_batch(bits, batch) and bits < floor and pass.stayed_until_outage(bits) {
      pass.was_heard(bits)
    }
  }

  is_in_order and is_below_floor and has_what_was_heard and missed_none and warned_of_outage
}

// With only probes on the wire, each pass has put one more of the batch's below the floor, and the
// next pass has one to go to.
spec fn Survey.has_wasted_no_pass(
  self,
  batch: Batch?,
  floor: u64,
  forks: u64,
  passes: Int,
) -> Bool {
  every serials: List<u64> {
    if pass.saw_only(serials) {
      passes <= walk.count_below(serials, batch, floor)
        and (is_occupied(serials, batch, floor)
          or (passes == 0 and floor == 0 and not @lost_contact))
        and are_real_forks(serials, floor, forks)
        and every bits: u64 {
          if pass.was_heard(bits) { serials.has(bits) }
        }
        and ((passes == @probes.size + @refused.size and not @lost_contact)
          or not pass.batch_stayed_connected(serials, batch))
    }
  }
}
