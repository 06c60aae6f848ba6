// Finds and reads thousands of probes, first on a healthy wire and then while half of them drop
// out, then watches them with a roster, and then finds them as one batch among three. The number of
// probes is an optional argument. Without it, this tries a few thousand, and then as many as a
// search allows by default.

import probefinder { Serial, Survey, Temperature, Wire, find_probes, read_temperature }
import random
import probefinder/roster { Reading, Roster, Settings }
import probefinder/simulator { Probe, Silo }
import /tests/bus_time { ticks_per_pass }

fn check(is_true: Bool, rule: Str) {
  if not is_true { panic("broken: {rule}") }
}

fn random_probes(count: Size, edit rng: random.Rng) -> List<Probe> {
  var ids = Set<u64>()
  while ids.size < count { _ = ids.add(rng.next() >> 16) }
  ids.keys().sorted().map(id => Probe {
    serial: Serial(id).bits,
    temperature: Temperature { hundredths: i16.wrap(rng.next()) },
  })
}

fn run_healthy(probes: [Probe]) {
  start = Clock.monotonic()
  var silo = Silo(probes)
  survey = with Wire = edit silo { find_probes() }
  check(
    survey.probes.map(serial => serial.bits) == probes.map(probe => probe.serial),
    "all are found",
  )
  check(silo.resets == probes.size, "one pass per probe")
  check(not survey.lost_contact, "no warning")

  with Wire = edit silo {
    for at, serial in survey.probes {
      check(read_temperature(serial) == probes[at].temperature, "each reading is right")
    }
  }

  Console.print("healthy: found and read {probes.size} probes in {Clock.monotonic() - start}")
}

fn run_with_dropouts(probes: [Probe], edit rng: random.Rng) {
  start = Clock.monotonic()
  var silo = Silo(probes), steady = List<u64>()
  for probe in probes {
    if rng.chance(0.5) {
      steady.push(probe.serial)
    } else {
      silo.schedule(rng.below(probes.size * ticks_per_pass / 2), :unplug(probe.serial))
    }
  }

  survey = with Wire = edit silo { find_probes() }
  found = Set.of(survey.probes.map(serial => serial.bits))
  check(found.size == survey.probes.size, "none is reported twice")
  check(steady.all(bits => found.has(bits)), "every steady probe is found")
  check(Set.of(probes.map(probe => probe.serial)).has_all(found), "none is invented")
  check(silo.resets <= probes.size, "at most one pass per probe")

  Console.print(
    "dropouts: found {found.size} in {silo.resets} passes, in {Clock.monotonic() - start}"
  )
}

// Every other probe is saved, in falling order, so that the search's new ones fall between them.
fn run_rounds(probes: [Probe]) {
  start = Clock.monotonic()
  serials = probes.map(probe => Serial(probe.serial >> 16))
  var silo = Silo(probes), saved = List<Serial>()
  for at in 0..serials.size by 2 { saved.push(serials[at]) }
  var roster = Roster(saved.reversed(), Settings { patience: 1 })

  first = with Wire = edit silo { roster.run_round() }
  check(first.new.size == serials.size - saved.size, "the rest are new")
  check(first.probes.map(status => status.serial) == serials, "each is reported once")
  check(silo.resets == 2 * probes.size, "one pass and one reading per probe")

  second = with Wire = edit silo { roster.run_round() }
  check(second.search == first.search and second.new.is_empty(), "a second search adds none")
  check(silo.resets == 4 * probes.size, "it costs as much as the first")

  silo.schedule(0, :short(1001))
  third = with Wire = edit silo { roster.run_round() }
  check(third.lost == serials, "a long short loses them all")

  fourth = with Wire = edit silo { roster.run_round() }
  check(fourth.back == serials, "they all come back")
  check(
    fourth.probes.map(status => status.reading)
      == probes.map(probe => Reading.temperature(probe.temperature)),
    "each reading is right",
  )
  check(silo.resets == 5 * probes.size + 1001, "one more reading per probe")
  Console.print("roster: ran four rounds in {Clock.monotonic() - start}")

  forgetting = Clock.monotonic()
  for serial in serials { roster.forget(serial) }
  check(roster.probes().is_empty(), "all are forgotten")
  Console.print("roster: forgot them all in {Clock.monotonic() - forgetting}")
}

// Batches 1, 2 and 3 each have this many probes, and batch 4 has just one.
fn run_batches(count: Size) {
  var probes: List<Probe> = [Probe { serial: Serial(4 << 32).bits }]
  for batch in 1..=3 {
    for number in 0..count {
      probes.push(Probe { serial: Serial(u64((batch << 32) + number)).bits })
    }
  }

  var silo = Silo(probes)
  start = Clock.monotonic()
  for (batch, size) in [(2, count), (4, 1), (5, 0)] {
    resets = silo.resets
    survey = with Wire = edit silo { find_probes(batch: u16(batch)) }
    expected = List.filled_by(size, number => Serial(u64((batch << 32) + number)))
    check(survey == Survey { probes: expected }, "just the batch is found")
    check(silo.resets - resets == max(size, 1), "one pass per probe of the batch")
  }

  Console.print("batches: found {count} among {probes.size} in {Clock.monotonic() - start}")
}

fn main() {
  counts: List<Size> = match Env.args() {
    [] => [5000, 100_000]
    [argument] if argument.to_int() is some(number) and 1 <= number <= 100_000 => [number]
    else => panic("the argument is a number of probes, from 1 to 100000")
  }

  for count in counts {
    var rng = random.new(1)
    probes = random_probes(count, edit rng)
    run_healthy(probes)
    run_with_dropouts(probes, edit rng)
    run_rounds(probes)
    run_batches(count)
  }
}
