// Watches a silo of three dozen probes for a dozen rounds, while a few things go wrong.

import probefinder { Serial, Temperature, Wire }
import random
import probefinder/roster { Report, Roster, Search, Status }
import probefinder/simulator { Probe, Silo }

fn grain_probes() -> List<Probe> {
  var rng = random.new(2027)
  var probes = List.filled_by(36, _ => Probe {
    serial: Serial(rng.next() >> 16).bits,
    temperature: Temperature { hundredths: i16(rng.between(1200, 1900)) },
  })

  probes[0].temperature.hundredths = 4175  // The grain here is spoiling.
  probes[1].serial ^= 0x100                // This serial number is damaged.
  probes
}

fn schedule_events(edit silo: Silo, round: Int, probes: [Probe]) {
  snapped = probes[2..5]
  match round {
    // A motor starts, which costs a second try but no temperature.
    3 => silo.schedule(89, :short(4))

    // A cable snaps, and later all but one of its probes are mended.
    4 => for probe in snapped { silo.schedule(0, :unplug(probe.serial)) }
    7 => for probe in snapped[1..] { silo.schedule(0, :plug(probe)) }

    // A probe is added, and has to wait for the next search.
    8 => silo.schedule(0, :plug(Probe {
      serial: Serial(40).bits,
      temperature: Temperature { hundredths: 1540 },
    }))
    else => {}
  }
}

fn print_search(search: Search) {
  match search {
    :skipped => {}
    :failed(error) => Console.print("  The search failed: {error}.")
    :finished(survey) => {
      Console.print("  The search found {survey.probes.size} probes.")
      if survey.lost_contact { Console.print("  It lost contact, so some may be missing.") }
      for bits in survey.refused {
        Console.print("  It refused {bits.hex(16)}, which failed its checksum.")
      }
    }
  }
}

// A long list is only counted.
fn print_list(label: Str, serials: [Serial]) {
  match serials.size {
    0 => {}
    1..=4 => Console.print("  {label}: {serials.map(serial => "{serial}").join(", ")}")
    else => Console.print("  {label}: {serials.size} probes")
  }
}

fn print_round(round: Int, report: Report, ticks: Int) {
  answered = report.probes.count(status => status.reading is :temperature(_))
  Console.print("Round {round}: read {answered} of {report.probes.size} probes in {ticks} ticks.")
  print_search(report.search)
  print_list("New", report.new)
  print_list("Lost", report.lost)
  print_list("Back", report.back)
}

fn describe(status: Status) -> Text {
  match status.reading {
    :temperature(temperature) => "{temperature}"
    :failed(error) => {
      latest = if status.last_good is some(good) { "last read {good}" } else { "never read" }
      "{status.misses.with_noun("miss", "misses")}, {latest}: {error}"
    }
  }
}

fn main() {
  probes = grain_probes()
  var silo = Silo(probes), roster = Roster(), latest = List<Status>()
  for round in 1..=12 {
    schedule_events(edit silo, round, probes)
    start = silo.ticks()
    report = with Wire = edit silo { roster.run_round() }
    print_round(round, report, silo.ticks() - start)
    latest = report.probes
  }

  Console.print("\nAfter the last round:")
  for status in latest { Console.print("{status.serial}  {describe(status)}") }
}
