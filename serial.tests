expect "{Serial(0x2a)}" == "00000000002a-8b38"

test "a serial number reads back from its bits" (id: ProbeId) {
  expect Serial.from_bits(Serial(id).bits) == Serial(id)
  expect Serial(id).id() == id
}

test "a serial number's batch is the highest 16 bits of its id" {
  (batch, number) = each<(Batch, u64)>(
    (0, 0),
    (0, 4_294_967_295),
    (1, 0),
    (65_534, 4_294_967_295),
    (65_535, 0),
    (65_535, 4_294_967_295),
  )

  expect Serial(u64(batch) * 4_294_967_296 + number).batch() == batch
}

test "neither a silent wire nor a shorted one reads as a serial number" {
  expect Serial.from_bits(u64.max_value()) is none
  expect Serial.from_bits(0) is none
}

// Whether a CRC notices some damage doesn't depend on the message, so one id stands for all.
test "a serial number with one, two or three wrong bits is refused" {
  bits = Serial(0x0123_4567_89ab).bits
  for a in 0..64 {
    for b in 0..=a {
      for c in 0..=b {
        damage = (u64(1) << a) | (u64(1) << b) | (u64(1) << c)
        expect Serial.from_bits(bits ^ damage) is none
      }
    }
  }
}
