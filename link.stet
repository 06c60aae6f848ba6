// Sends and receives bits on the wire.

import ./probefinder { Wire }
import ./protocol { has_bit }
import ./transcript { Slot, wire_slots }

// The wire didn't have the level that the driver sent, so the probes may have misheard.
pub data Disturbed {}

// What follows one reset. It notes its slots for the proofs, and holds nothing at run time.
pub type Exchange { pub readonly slots: ProofOnly<List<Slot>> }
  claim every method { @slots == old @slots + wire_slots() }

pub fn Exchange.new() -> Exchange { Exchange { slots: proof_only([]) } }

fn Exchange.slot(edit self, sent: Bool) -> Bool {
  claim @slots == old @slots + [Slot { sent, level: result }]

  level = Wire.slot(sent)
  @slots = proof_only(@slots + [Slot { sent, level }])
  level
}

pub fn Exchange.send_bit(edit self, bit: Bool) fails Disturbed {
  claim succeeds == (Wire.slot(bit) returned bit)
  claim @slots == old @slots + [Slot { sent: bit, level: if succeeds { bit } else { not bit } }]

  if @slot(bit) != bit { fail Disturbed {} }
}

// Sends the low `count` bits, and stops at the first that the wire doesn't carry.
pub fn Exchange.send(edit self, bits: u64, count: Int) fails Disturbed {
  require 0 <= count <= 64

  spec start = (old @slots).size
  claim (old @slots).is_prefix_of(@slots) and @slots.size <= start + count
  claim if succeeds { @slots.size == start + count } else { @slots.size > start }
  claim every at in start..@slots.size {
    bit = has_bit(bits, start + count - 1 - at)
    @slots[at]
      == Slot { sent: bit, level: if fails and at == @slots.size - 1 { not bit } else { bit } }
  }

  for place in reverse 0..count {
    invariant @slots == old @slots + wire_slots() and @slots.size == start + count - place
    invariant every at in start..@slots.size {
      bit = has_bit(bits, start + count - 1 - at)
      @slots[at] == Slot { sent: bit, level: bit }
    }

    @send_bit(has_bit(bits, place))
  }
}

// Leaves the wire alone for a slot, and returns whether a probe pulled it low.
pub fn Exchange.is_pulled_low(edit self) -> Bool { not @slot(true) }

pub fn Exchange.receive(edit self, count: Int) -> u64 {
  require 0 <= count <= 64

  spec start = (old @slots).size
  claim (old @slots).is_prefix_of(@slots) and @slots.size == start + count
  claim every at in start..@slots.size {
    @slots[at] == Slot { sent: true, level: has_bit(result, @slots.size - 1 - at) }
  }

  claim result < 1 << count

  var bits: u64 = 0
  for done in 0..count {
    invariant @slots == old @slots + wire_slots() and @slots.size == start + done

    bits = (bits <<% 1) | u64(@slot(true))
  }

  bits
}

// A probe ends each exchange with a high slot and then a low one. A silent wire can't give the low
// slot, and a shorted one can't give the high slot, so this shows that the probe was there to the
// end.
pub fn Exchange.hears_sign_off(edit self) -> Bool fails Disturbed {
  claim (succeeds and result) == (Wire.slot.calls.map(call => call.result) == [true, false])
  claim before Wire.slot(level) { level }

  @send_bit(true)
  @is_pulled_low()
}
