// A wire on which the driver sends a 0, and the probes hear a 1.

import probefinder { Presence, Serial, Survey, Wire, find_probes, read_temperature }
import probefinder/simulator { Silo }
import ./bus_time { slots_per_pass, slots_per_reading }
import ./helpers { Spot, batch_id, silo_of, temperature_of }

// The driver can't pull this wire low in one slot. `lost_a_zero` says whether it tried to.
type Weak { silo: Silo, weak_slot: Int, lost_a_zero: Bool = false }

Weak is Wire {
  fn reset(edit self) -> Presence {
    with Wire = edit @silo { Wire.reset() }
  }

  fn slot(edit self, level: Bool) -> Bool {
    is_weak = @silo.slots == @weak_slot
    if is_weak and not level { @lost_a_zero = true }
    with Wire = edit @silo { Wire.slot(level or is_weak) }
  }
}

test "a pass in which a 0 didn't get through is run again" {
  for weak_slot in 0..3 * slots_per_pass {
    with Wire = Weak { silo: silo_of([0, 1, Spot.h.id]), weak_slot } {
      expect find_probes() == Survey { probes: [Serial(0), Serial(1), Serial(Spot.h.id)] }
      expect Wire.silo.resets == 3 + Int(Wire.lost_a_zero)
    }
  }
}

test "a pass for a missing batch in which a 0 didn't get through is run again" {
  for weak_slot in 0..slots_per_pass {
    with Wire = Weak { silo: silo_of([batch_id(1, 1)]), weak_slot } {
      expect find_probes(batch: 2) == Survey {}
      expect Wire.silo.resets == 1 + Int(Wire.lost_a_zero)
    }
  }
}

test "a reading in which a 0 didn't get through is abandoned at once" {
  for weak_slot in 0..slots_per_reading {
    with Wire = Weak { silo: silo_of([0, 1]), weak_slot } {
      temperature = read_temperature(Serial(0)) catch :disturbed {
        expect Wire.lost_a_zero and Wire.silo.slots == weak_slot + 1
        continue
      }

      expect not Wire.lost_a_zero and temperature == temperature_of(0)
    }
  }
}

test "the error for a disturbed reading is true whichever way the bit changed" {
  // The command begins with a 0 and then a 1. Either the 0 reads high, or a short takes the 1.
  var wire = Weak { silo: silo_of([0]), weak_slot: each(0, -1) }
  wire.silo.schedule(2, :short(1))
  with Wire = edit wire {
    text = "{read_temperature(Serial(0))}" catch error { "{error}" }
    expect text == "the wire didn't carry a bit that the driver sent"
  }
}
