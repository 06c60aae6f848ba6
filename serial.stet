// A probe's serial number: 48 bits that identify it, and then their 16-bit checksum.

import ./checksum { crc16, standard_crc16 }
import ./protocol { bits_below_batch }

pub type ProbeId = u64 where it < 1 << 48

// The factory batch that a probe came from, which is the highest 16 bits of its id.
pub type Batch = u16

// Only this module can make one, so every Serial has passed its checksum.
pub type Serial { pub readonly bits: u64 }
  claim has_right_checksum(@bits)

Serial is Equal
Serial is Ordered

// Returns the serial number that the factory gives the probe with this id.
pub fn Serial.new(id: ProbeId) -> Serial {
  claim result.id() == id

  Serial { bits: (id << 16) | u64(crc16(id, 6)) }
}

// Returns none if the bits fail their checksum.
pub fn Serial.from_bits(bits: u64) -> Serial? {
  claim (result is not none) == has_right_checksum(bits)
  claim if result is some(serial) { serial.bits == bits }

  // These are what a shorted wire and a silent wire read as.
  claim if bits == 0 or bits == u64.max_value() { result is none }

  if has_right_checksum(bits) { Serial { bits } } else { none }
}

pub fn Serial.id(self) -> ProbeId { @bits >> 16 }

pub fn Serial.batch(self) -> Batch {
  claim result == @id() / 4_294_967_296

  u16(@bits >> bits_below_batch)
}

Serial is Shown {
  fn text(self) -> Text { "{@id().hex(12)}-{u16.wrap(@bits).hex(4)}" }
}

fn has_right_checksum(bits: u64) -> Bool {
  claim result == (u16.wrap(bits) == standard_crc16(bits >> 16, 48))

  u16.wrap(bits) == crc16(bits >> 16, 6)
}
