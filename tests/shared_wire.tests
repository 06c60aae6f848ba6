// Rosters for three batches run on three cores, and share a wire that locks each reset and slot.

import cores
import probefinder { Batch, Presence, Wire }
import probefinder/roster { Roster, Settings }
import probefinder/simulator { Silo }
import ./helpers { batch_ids, silo_of }
import ./site { searched_round }

locked type SharedWire { silo: Silo }

SharedWire is Wire {
  fn reset(edit self) -> Presence {
    with Wire = edit @silo { Wire.reset() }
  }

  fn slot(edit self, level: Bool) -> Bool {
    with Wire = edit @silo { Wire.slot(level) }
  }
}

const batches: List<Batch> = [1, 2, 3]

test "rosters that take turns, a round at a time, don't spoil each other" {
  ids = batches.map(batch => batch_ids(batch, [1, 2]))
  simulate(only: [], () => {
    silo = silo_of(ids.flat_map(own => own))
    reports = with Wire = SharedWire { silo } {
      cores.map(batches, batch => {
        var roster = Roster([], Settings { batch })
        atomic Wire { roster.run_round() }
      })
    }

    expect reports == ids.map(own => searched_round(own, new: own))
  })
}
