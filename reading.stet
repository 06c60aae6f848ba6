// A probe's reading: 16 bits of temperature, a 1, and then a 16-bit checksum.
//
// The checksum is only sure to notice damage that lies within 16 bits. A short that reaches both
// halves has to cross the 1 between them, so no single short can pass for another temperature.

part proofs/reading

import ./checksum { crc16, standard_crc16 }
import ./transcript { Slot, has_one_short, is_shorted_between, is_whole_reading }

// In hundredths of a degree Celsius.
pub data Temperature { hundredths: i16 }

pub Temperature is Shown {
  fn text(self) -> Text {
    size = Int(@hundredths).abs()
    "{if @hundredths < 0 { "-" } else { "" }}{size / 100}.{(size % 100).zero_pad(2)} °C"
  }
}

// Returns what the probe with this serial number sends. The checksum covers the probe's id too,
// although that isn't sent again, so that a reading from the wrong probe fails it.
pub fn encode(serial_bits: u64, temperature: Temperature) -> u64 {
  claim result < 1 << 33
    and i16.wrap(result >> 17) == temperature.hundredths
    and has_bit(result, 16)
  claim u16.wrap(result) == standard_crc16(((serial_bits >> 16) << 16) | (result >> 17), 64)

  value = u16.wrap(temperature.hundredths)
  checksum = crc16((serial_bits & ~0xffff) | u64(value), 8)
  (u64(value) << 17) | (1 << 16) | u64(checksum)
}

// Returns none if the bits fail their checksum.
pub fn decode(serial_bits: u64, bits: u64) -> Temperature? {
  claim every sent: Temperature { (result == sent) == (bits == encode(serial_bits, sent)) }

  temperature = Temperature { hundredths: i16.wrap(bits >> 17) }
  if encode(serial_bits, temperature) == bits { temperature } else { none }
}
