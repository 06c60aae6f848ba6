// Sends and receives bits on the wire.

import ./probefinder { Wire }
import ./protocol { has_bit }

// The wire didn't have the level that the driver sent, so the probes may have misheard.
pub data Disturbed {}

pub fn send_bit(bit: Bool) fails Disturbed {
  claim succeeds == (Wire.slot(bit) returned bit)

  if Wire.slot(bit) != bit { fail Disturbed {} }
}

// Sends the low `count` bits.
pub fn send(bits: u64, count: Int) fails Disturbed {
  require 0 <= count <= 64

  for place in reverse 0..count { send_bit(has_bit(bits, place)) }
}

// Leaves the wire alone for a slot, and returns whether a probe pulled it low.
pub fn is_pulled_low() -> Bool { not Wire.slot(true) }

pub fn receive(count: Int) -> u64 {
  require 0 <= count <= 64

  var bits: u64 = 0
  for _ in 0..count { bits = (bits <<% 1) | u64(Wire.slot(true)) }
  bits
}

// A probe ends each exchange with a high slot and then a low one. A silent wire can't give the low
// slot, and a shorted one can't give the high slot, so this shows that the probe was there to the
// end.
pub fn hears_sign_off() -> Bool fails Disturbed {
  claim (succeeds and result) == (Wire.slot.calls.map(call => call.result) == [true, false])
  claim before Wire.slot(level) { level }

  send_bit(true)
  is_pulled_low()
}
