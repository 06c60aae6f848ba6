// Surveys a silo of three dozen probes and reads them, while a few things go wrong.

import probefinder { Serial, Temperature, Wire, find_probes, read_temperature }
import random
import probefinder/simulator { Probe, Silo }

fn troubled_silo() -> Silo {
  var rng = random.new(2027)
  var probes = List.filled_by(36, _ => Probe {
    serial: Serial(rng.next() >> 16).bits,
    temperature: Temperature { hundredths: i16(rng.between(1200, 1900)) },
  })

  probes[0].temperature.hundredths = 4175  // The grain here is spoiling.
  probes[1].serial ^= 0x100                // This serial number is damaged.

  var silo = Silo(probes)
  for probe in probes[2..8] { silo.schedule(3000, :unplug(probe.serial)) }  // A cable snaps.
  silo.schedule(6780, :short(4))                                            // A motor starts.
  silo
}

fn main() {
  var silo = troubled_silo()
  survey = with Wire = edit silo { find_probes() }
  Console.print("Found {survey.probes.size} probes in {silo.resets} passes.")
  if survey.lost_contact {
    Console.print("The search lost contact, so some may be missing.")
  }

  for bits in survey.refused {
    Console.print("Refused {bits.hex(16)}, which failed its checksum.")
  }

  with Wire = edit silo {
    for serial in survey.probes {
      temperature = read_temperature(serial) catch error {
        Console.print("{serial}  {error}")
        continue
      }

      Console.print("{serial}  {temperature}")
    }
  }
}
