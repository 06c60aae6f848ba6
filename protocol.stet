// What the driver and the probes agree on. README.md describes each command.

pub const search_command: u8 = 0xf0
pub const read_command: u8 = 0x55

pub const command_size = 8
pub const serial_size = 64
pub const reading_size = 34

// How many of a serial number's bits follow those that name its batch.
pub const bits_below_batch = 48

// Every field is sent from its highest bit to its lowest, so the search meets serial numbers in
// numerical order. A bit's place counts from the lowest.
pub type Place = Int where 0 <= it < 64

pub fn has_bit(bits: u64, place: Place) -> Bool { ((bits >> place) & 1) == 1 }
