// The textbook form, a bit at a time.
fn plain_crc16(bits: u64, bit_count: Int) -> u16 {
  var crc: u16 = 0xffff
  for at in reverse 0..bit_count {
    overflows = (crc >> 15) != u16((bits >> at) & 1)
    crc = if overflows { (crc <<% 1) ^ 0x1021 } else { crc <<% 1 }
  }

  crc
}

test "the checksum is the plain one" (bits: u64) {
  byte_count = each(0..=8)
  expect crc16(bits, byte_count) == plain_crc16(bits, 8 * byte_count)
}

test "the text 123456789 has the standard's check value" {
  expect add_byte(crc16(0x3132_3334_3536_3738, 8), '9') == 0x29b1
}
