// Schedules a season's events in the simulator, and checks how long that takes.

import probefinder { Serial }
import probefinder/simulator { Probe, Silo }

const event_count = 505_440
const ticks_apart = 2000

fn main() {
  var silo = Silo(List.filled_by(60, at => Probe { serial: Serial(u64(at + 1)).bits }))
  start = Clock.monotonic()
  for number in 1..=event_count {
    silo.schedule(number * ticks_apart, :short(1))
    if Clock.monotonic() - start > 2s { panic("scheduling takes too long") }
  }
}
