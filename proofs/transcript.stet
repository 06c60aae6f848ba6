// Lemmas about lists of slots. None of them mentions the driver.

part of transcript

// On a healthy wire, the bits that follow a probe's address are that probe's answer.
pub proof fn healthy_reading_has_its_answer(serial: u64, received: u64, slots: [Slot]) {
  require slots.size >= 106, received < 1 << 34
  require every at in 0..106 { slots[at] == reading_role(serial, received, at).clean_slot() }

  claim every answer: u64 {
    if answer < 1 << 34 and is_healthy_reading(serial, answer, slots) { received == answer }
  } by {
    prove every place in 0..34 { slots[105 - place].level == has_bit(answer, place) }
    prove every place in 0..64 { has_bit(received, place) == has_bit(answer, place) }
  }
}

proof fn listening_after_slot(serial: u64, slots: [Slot], slot: Slot) {
  about is_listening(serial, slots + [slot])
  claim is_listening(serial, slots + [slot])
    == (is_listening(serial, slots) and search_role(serial, slots.size) != :expects(not slot.level))
}

proof fn connected_after_slot(serial: u64, slots: [Slot], slot: Slot) {
  about is_connected(serial, slots + [slot])
  claim is_connected(serial, slots + [slot])
    == (is_connected(serial, slots) and not (pulls_low(serial, slots) and slot.level))
}

proof fn outage_after_slot(serial: u64, slots: [Slot], slot: Slot) {
  about is_connected_until_outage(serial, slots + [slot])
  claim is_connected_until_outage(serial, slots + [slot])
    == (is_connected_until_outage(serial, slots)
      and (slot.level == slot.sent or is_connected(serial, slots)))
}

proof fn heard_after_slot(serial: u64, slots: [Slot], slot: Slot) {
  about is_heard(serial, slots + [slot])
  claim is_heard(serial, slots + [slot])
    == (is_heard(serial, slots) and search_role(serial, slots.size).allows(slot))
}

proof fn has_only_after_slot(serials: [u64], slots: [Slot], slot: Slot) {
  about has_only(serials, slots + [slot])
  claim has_only(serials, slots + [slot])
    == (has_only(serials, slots) and is_explained(serials, slots, slot))
}

proof fn spoiled_after_slot(slots: [Slot], slot: Slot) {
  about is_spoiled(slots + [slot])
  claim is_spoiled(slots + [slot])
    == (is_spoiled(slots) or (is_drivers_slot(slots.size) and slot.level != slot.sent))
}

pub proof fn after_command(slots: [Slot]) {
  require slots.size == 8
  require every at, slot in slots {
    slot == Slot { sent: has_bit(0xf0, 7 - at), level: has_bit(0xf0, 7 - at) }
  }

  claim every serial: u64 { is_listening(serial, slots) and is_heard(serial, slots) }
  claim not is_spoiled(slots)
}

// So no serial number is heard to the end on a wire that nothing pulls low, or that stays low.
pub proof fn whole_pass_has_both_levels(serial: u64, slots: [Slot]) {
  require is_whole_pass(serial, slots)

  claim slots[200] == Slot { sent: true, level: true }
  claim slots[201] == Slot { sent: true, level: false }
}
