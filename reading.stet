// A probe's reading: 16 bits of temperature, and then a 16-bit checksum.

import ./checksum { crc16 }

// In hundredths of a degree Celsius.
pub data Temperature { hundredths: i16 }

pub Temperature is Shown {
  fn text(self) -> Text {
    size = Int(@hundredths).abs()
    "{if @hundredths < 0 { "-" } else { "" }}{size / 100}.{(size % 100).zero_pad(2)} °C"
  }
}

// Returns what the probe with this serial number sends. The checksum covers the probe's id too,
// although that isn't sent again, so that a reading from the wrong probe fails it.
pub fn encode(serial_bits: u64, temperature: Temperature) -> u32 {
  value = u16.wrap(temperature.hundredths)
  (u32(value) << 16) | u32(crc16((serial_bits & ~0xffff) | u64(value), 8))
}

// Returns none if the bits fail their checksum.
pub fn decode(serial_bits: u64, bits: u32) -> Temperature? {
  claim every sent: Temperature { (result == sent) == (bits == encode(serial_bits, sent)) }

  temperature = Temperature { hundredths: i16.wrap(bits >> 16) }
  if encode(serial_bits, temperature) == bits { temperature } else { none }
}
