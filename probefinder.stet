// Finds and reads the temperature probes that share one wire.

pub module

must not panic

import ./serial

pub type Serial = serial.Serial
pub type ProbeId = serial.ProbeId

// What the wire did after a reset pulse.
pub type Presence = present | silent | shorted

// The wire rests high, and is low whenever the driver or any probe pulls it down.
pub port Wire {
  // Sends a reset pulse, after which every connected probe answers and waits for a command.
  // The result is :shorted if the wire doesn't come back up.
  reset() -> Presence

  // Runs one time slot, in which the driver sends a 0 by pulling the wire low, or a 1 by leaving it
  // alone. Returns the level that the wire had, where true is high.
  slot(level: Bool) -> Bool
}
