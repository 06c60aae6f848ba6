// Gives the simulator a season's shorts in many orders. Each order has to be quick to schedule, and
// has to give the same rounds.

import probefinder { Serial, Wire }
import random
import probefinder/roster { Report, Roster }
import probefinder/simulator { Probe, Silo }

const short_count = 505_440
const ticks_apart = 2000

// The aim is about a second at most, and this leaves room for a busy machine.
const time_limit = 2s

fn new_silo() -> Silo {
  Silo(List.filled_by(60, at => Probe { serial: Serial(u64(at + 1)).bits }))
}

// Schedules a short at each tick, and calls `between` after each.
fn schedule_shorts(order: Str, ticks: [Int], between: fn(edit Silo)) -> Silo {
  var silo = new_silo()
  start = Clock.monotonic()
  for tick in ticks {
    silo.schedule(tick, :short(1))
    between(edit silo)
    if Clock.monotonic() - start > time_limit { panic("scheduling takes too long") }
  }

  Console.print("{order}: scheduled {ticks.size} shorts in {Clock.monotonic() - start}")
  silo
}

// Returns each round's report, and the tick at which it ended.
fn first_rounds(take silo: Silo) -> List<(Report, Int)> {
  var roster = Roster()
  List.filled_by(100, _ => {
    report = with Wire = edit silo { roster.run_round() }
    (report, silo.ticks())
  })
}

fn main() {
  rising = List.filled_by(short_count, at => (at + 1) * ticks_apart)
  inward = List.filled_by(
    short_count,
    at => rising[if at % 2 == 0 { at / 2 } else { short_count - 1 - at / 2 }],
  )
  var shuffled = copy rising, rng = random.new(1)
  rng.shuffle(edit shuffled)

  expected = first_rounds(schedule_shorts("latest first", rising.reversed(), _ => {}))
  if expected == first_rounds(new_silo()) { panic("the shorts did nothing") }
  for (order, ticks) in [
    ("earliest first", rising),
    ("shuffled", shuffled),
    ("from both ends", inward),
  ] {
    if first_rounds(schedule_shorts(order, ticks, _ => {})) != expected {
      panic("the rounds differ")
    }
  }

  _ = schedule_shorts("all due together", List.filled(short_count, ticks_apart), _ => {})
  _ = schedule_shorts("while the wire is in use", shuffled, silo => {
    with Wire = edit silo { _ = Wire.slot(true) }
  })
}
