// What the protocol costs, for the tests and for test/stress.stet. These are worked out from
// README.md, and not from the driver's own constants.

// The command, three slots for each bit of a serial number, and the sign-off.
pub const slots_per_pass = 8 + 3 * 64 + 2

// The command, the serial number, the probe's answer and the sign-off.
pub const slots_per_reading = 8 + 64 + 34 + 2

// Each begins with a reset, which is a tick too.
pub const ticks_per_pass = 1 + slots_per_pass
pub const ticks_per_reading = 1 + slots_per_reading
