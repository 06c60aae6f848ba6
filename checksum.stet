// The checksum that protects serial numbers and readings.

part proofs/checksum

// The standard's definition, over the low `bit_count` bits, a bit at a time.
pub spec fn standard_crc16(bits: u64, bit_count: Int) -> u16 {
  opaque

  require 0 <= bit_count <= 64

  var crc: u16 = 0xffff
  for at in reverse 0..bit_count {
    crc = (crc <<% 1) ^ (if has_bit(crc, 15) != has_bit(bits, at) { 0x1021 } else { 0 })
  }

  crc
}

// Returns the CRC-16/CCITT-FALSE of the low `byte_count` bytes of `bits`, highest byte first.
//
// It starts from all ones. Starting from zero would give zeros a checksum of zero, and a wire that
// is held low would then pass for a probe.
pub fn crc16(bits: u64, byte_count: Int) -> u16 {
  require 0 <= byte_count <= 8
  claim result == standard_crc16(bits, 8 * byte_count)

  var crc: u16 = 0xffff
  for at in reverse 0..byte_count { crc = add_byte(crc, u8.wrap(bits >> (8 * at))) }

  crc
}

// Divides by x^16 + x^12 + x^5 + 1 a byte at a time, which this polynomial allows without a table.
fn add_byte(crc: u16, byte: u8) -> u16 {
  top = (crc >> 8) ^ u16(byte)
  quotient = top ^ (top >> 4)
  (crc <<% 8) ^ (quotient <<% 12) ^ (quotient <<% 5) ^ quotient
}
