const serial_bits: u64 = 0x0000_0000_002a_8b38

test "a temperature is shown in degrees" {
  (hundredths, text) =
    each((2150, "21.50 °C"), (0, "0.00 °C"), (-5, "-0.05 °C"), (-32_768, "-327.68 °C"))

  expect "{Temperature { hundredths: i16(hundredths) }}" == text
}

expect encode(serial_bits, Temperature { hundredths: -5 }) == ((0xfffb << 18) | 0x2_2db2)

test "a reading decodes to its temperature" (serial: u64, temperature: Temperature) {
  expect decode(serial, encode(serial, temperature)) == temperature
}

test "a reading with one, two or three wrong bits is refused" {
  bits = encode(serial_bits, Temperature { hundredths: 2150 })
  for a in 0..34 {
    for b in 0..=a {
      for c in 0..=b {
        damage = (u64(1) << a) | (u64(1) << b) | (u64(1) << c)
        expect decode(serial_bits, bits ^ damage) is none
      }
    }
  }
}

test "a reading from a neighboring probe is refused" (temperature: Temperature) {
  neighbor = serial_bits ^ (u64(1) << each(16..64))
  expect decode(serial_bits, encode(neighbor, temperature)) is none
}

// Whether a CRC notices some damage doesn't depend on the message, so one reading stands for all.
test "any damage to just the temperature, or just the checksum, is refused" {
  bits = encode(serial_bits, Temperature { hundredths: 2150 })
  for damage in 1..1 << 16 {
    expect decode(serial_bits, bits ^ u64(damage)) is none
    expect decode(serial_bits, bits ^ (u64(damage) << 18)) is none
  }
}
