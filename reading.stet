// A probe's reading: 16 bits of temperature, a 1 and a 0, and then a 16-bit checksum.
//
// The checksum is only sure to notice damage that lies within 16 bits. A short that reaches both
// halves has to cross the 1 between them, so no single short can pass for another temperature.
// Silence has to cross the 0 in the same way, so a probe that drops out before it has sent its
// temperature is noticed, even if a short then passes for its sign-off.

part proofs/reading

import ./checksum { crc16, standard_crc16 }
import ./transcript { Slot, has_one_short, is_shorted_between, is_whole_reading }

// In hundredths of a degree Celsius.
pub data Temperature { hundredths: i16 }

pub Temperature is Shown {
  fn text(self) -> Text {
    size = Int(@hundredths).abs()
    "{if @hundredths < 0 { "-" } else { "" }}{size / 100}.{(size % 100).zero_pad(2)} °C"
  }
}

// Returns what the probe with this serial number sends. The checksum covers the probe's id too,
// although that isn't sent again, so that a reading from the wrong probe fails it.
pub fn encode(serial_bits: u64, temperature: Temperature) -> u64 {
  claim result < 1 << 34
    and i16.wrap(result >> 18) == temperature.hundredths
    and has_bit(result, 17)
    and not has_bit(result, 16)
  claim u16.wrap(result) == standard_crc16(((serial_bits >> 16) << 16) | (result >> 18), 64)

  value = u16.wrap(temperature.hundredths)
  checksum = crc16((serial_bits & ~0xffff) | u64(value), 8)
  (u64(value) << 18) | (0b10 << 16) | u64(checksum)
}

// Returns none if the bits fail their checksum.
pub fn decode(serial_bits: u64, bits: u64) -> Temperature? {
  claim every sent: Temperature { (result == sent) == (bits == encode(serial_bits, sent)) }

  temperature = Temperature { hundredths: i16.wrap(bits >> 18) }
  if encode(serial_bits, temperature) == bits { temperature } else { none }
}
