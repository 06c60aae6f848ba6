// Why damage to the end of a message always changes its checksum.

part of checksum

pub proof fn last_16_bits_are_protected(a: u64, b: u64) {
  require (a >> 16) == (b >> 16), crc16(a, 8) == crc16(b, 8)

  claim a == b

  start = crc16(a >> 16, 6)
  ends_with_two_bytes(a)
  ends_with_two_bytes(b)
  middle_a = add_byte(start, u8.wrap(a >> 8))
  middle_b = add_byte(start, u8.wrap(b >> 8))
  low_byte_is_kept(middle_a, u8.wrap(a))
  low_byte_is_kept(middle_b, u8.wrap(b))
  byte_shows_in_low_byte(start, u8.wrap(a >> 8), u8.wrap(b >> 8))
  byte_shows_in_low_byte(middle_a, u8.wrap(a), u8.wrap(b))
}

proof fn ends_with_two_bytes(bits: u64) {
  claim crc16(bits, 8)
    == add_byte(add_byte(crc16(bits >> 16, 6), u8.wrap(bits >> 8)), u8.wrap(bits))

  prove crc16(bits >> 16, 6) == crc16.given(bits, 8).after(6).crc
  prove crc16.given(bits, 8).after(7).crc == add_byte(crc16(bits >> 16, 6), u8.wrap(bits >> 8))
  prove crc16(bits, 8) == crc16.given(bits, 8).after(8).crc
}

// Works out, from a checksum, the low byte that it had before its last byte was added.
spec fn previous_low_byte(crc: u16) -> u8 {
  quotient = (crc ^ (crc <<% 5)) & 0xff
  u8.wrap((crc ^ (quotient <<% 12) ^ (quotient <<% 5)) >> 8)
}

proof fn low_byte_is_kept(crc: u16, byte: u8) {
  claim previous_low_byte(add_byte(crc, byte)) == u8.wrap(crc) by bits
}

proof fn byte_shows_in_low_byte(crc: u16, a: u8, b: u8) {
  claim if u8.wrap(add_byte(crc, a)) == u8.wrap(add_byte(crc, b)) { a == b } by bits
}
