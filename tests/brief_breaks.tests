// A break that ends before the next reset can look just like a healthy wire. The simulator has no
// such event, so these tests put a cable of their own in front of it.

import probefinder { Presence, Serial, Survey, Wire, find_probes, read_temperature }
import probefinder/roster { Report, Roster }
import probefinder/simulator { Silo }
import ./helpers { Tick, probe, serials, silo_of }
import ./site { all_read, searched_round }

// While it's open, each slot gives the level that the driver sent, and the probes don't hear it.
type Cable { silo: Silo, first_open: Int, last_open: Int, tick: Int = 0 }

Cable is Wire {
  fn reset(edit self) -> Presence {
    @tick += 1
    with Wire = edit @silo { Wire.reset() }
  }

  fn slot(edit self, level: Bool) -> Bool {
    is_open = @first_open <= @tick <= @last_open
    @tick += 1
    if is_open { return level }
    with Wire = edit @silo { Wire.slot(level) }
  }
}

fn three_probes(first_open: Int, last_open: Int) -> Cable {
  Cable { silo: silo_of([1, 2, 3]), first_open, last_open }
}

fn misled_survey() -> Survey { Survey { probes: serials([1]), refused: [0x29f39] } }

test "a brief break can hide probes from a search, with no warning" {
  with Wire = three_probes(first_open: 354, last_open: 356) {
    expect find_probes() == misled_survey()
  }
}

test "a brief break can give a wrong temperature" {
  silo = Silo([probe(3, hundredths: 3714)])
  with Wire = Cable { silo, first_open: 73, last_open: 82 } {
    expect read_temperature(Serial(3)).hundredths == -61
  }
}

test "probes that a brief break hid from a roster's first round are read in its second" {
  var roster = Roster()
  with Wire = three_probes(first_open: 354, last_open: 356) {
    expect roster.run_round()
      == Report { search: :finished(misled_survey()), probes: all_read([1]), new: serials([1]) }
    expect roster.run_round() == searched_round([1, 2, 3], new: [2, 3])
  }
}

test "after any brief break in its first round, a roster reads every probe in its second" (
  tick: Tick,
  length: u8,
) {
  var roster = Roster(), cable = three_probes(first_open: tick, last_open: tick + length)
  with Wire = edit cable { _ = roster.run_round() }
  with Wire = edit cable.silo { expect roster.run_round().probes == all_read([1, 2, 3]) }
}
