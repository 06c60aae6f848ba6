// Why one short can't turn a reading into another, even if the probe drops out.

part of reading

pub proof fn one_short_changes_no_temperature(serial_bits: u64, slots: [Slot]) {
  claim every actual: Temperature {
    every heard: Temperature {
      every stay: Int {
        if is_whole_reading(serial_bits, encode(serial_bits, heard), slots)
            and has_one_short(serial_bits, encode(serial_bits, actual), stay, slots) {
          heard == actual and stay > 0
        }
      }
    }
  } by {
    short_is_noticed(serial_bits, actual, heard, stay, slots)
  }
}

proof fn short_is_noticed(
  serial_bits: u64,
  actual: Temperature,
  heard: Temperature,
  stay: Int,
  slots: [Slot],
) {
  spec sent = encode(serial_bits, actual)
  spec received = encode(serial_bits, heard)

  require is_whole_reading(serial_bits, received, slots)

  claim if has_one_short(serial_bits, sent, stay, slots) { heard == actual and stay > 0 }

  prove every from in 0..=108 {
    every to in from..=108 {
      if is_shorted_between(serial_bits, sent, stay, slots, from, to) {
        heard == actual and stay > 0
      }
    }
  } by {
    if stay >= 108 {
      cleared_run_is_noticed(serial_bits, actual, heard, 106 - to, 106 - from)
    } else {
      // The short made the sign-off's low slot, so it began after the high one.
      prove slots[106].level and not slots[107].level

      // The 0 in the middle was then the probe's own, and so was the temperature before it.
      prove stay > 89
      prove every place in 18..34 { slots[105 - place].level == has_bit(sent, place) }
      bits_decide_a_word(sent >> 18, received >> 18)
    }
  }
}

// A reading in which one run of bits has been cleared doesn't pass for another temperature.
proof fn cleared_run_is_noticed(
  serial_bits: u64,
  actual: Temperature,
  heard: Temperature,
  from: Int,
  to: Int,
) {
  spec sent = encode(serial_bits, actual)
  spec received = encode(serial_bits, heard)

  require every place in 0..34 {
    has_bit(received, place) == (has_bit(sent, place) and not (from <= place < to))
  }

  claim heard == actual

  // The 1 in the middle survived, so the run lies in just the checksum, or just the temperature.
  prove has_bit(sent, 17) and has_bit(received, 17)
  if to <= 17 or to <= from {
    bits_decide_a_word(sent >> 18, received >> 18)
  } else {
    bits_decide_a_word(sent & 0xffff, received & 0xffff)
    checksum.last_16_bits_are_protected(
      (serial_bits & ~0xffff) | u64(u16.wrap(actual.hundredths)),
      (serial_bits & ~0xffff) | u64(u16.wrap(heard.hundredths)),
    )
  }
}

proof fn bits_decide_a_word(a: u64, b: u64) {
  require every place in 0..64 { has_bit(a, place) == has_bit(b, place) }

  claim a == b by bits
}
