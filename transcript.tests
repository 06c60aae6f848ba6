// The driver's claims take it that probes behave as transcript.stet says. A description that no
// wire could meet would make them empty, so these tests hold the simulator to it.

import ./probefinder { ProbeId, Serial, Temperature, read_temperature }
import ./reading
import ./simulator { Probe, Silo }

fn read_on_healthy_wire(probe: Probe) -> Temperature uses Wire {
  tested claim is_healthy_reading(
    probe.serial,
    reading.encode(probe.serial, probe.temperature),
    wire_slots(),
  )

  read_temperature(Serial.from_bits(probe.serial) else panic("the serial number is damaged"))
}

test "a simulated reading is a healthy one" (id: ProbeId, temperature: Temperature) {
  probe = Probe { serial: Serial(id).bits, temperature }
  with Wire = Silo([probe, Probe { serial: Serial(id ^ 1).bits }]) {
    expect read_on_healthy_wire(probe) == temperature
  }
}
