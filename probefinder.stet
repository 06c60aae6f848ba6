// Finds and reads the temperature probes that share one wire.

pub module

must not panic

import ./serial

pub type Serial = serial.Serial
pub type ProbeId = serial.ProbeId
