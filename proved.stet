// Rules about more than one round. Each function runs the real rounds, on any wire, and is here
// only for its claim.

import ./probefinder { Serial }
import ./roster { Roster, Settings }

// One search can't tell that it missed a probe, so a roster never relies on its first alone.
pub fn second_round_searches(saved: [Serial], settings: Settings, force_search: Bool) -> Bool {
  claim result

  var roster = Roster(saved, settings)
  _ = roster.run_round(force_search)
  roster.run_round().search != :skipped
}

// Nor on a later one that failed, or that showed that there were probes to add.
pub fn unsettled_search_is_repeated(edit roster: Roster, force_search: Bool) -> Bool {
  claim result

  report = roster.run_round(force_search)
  is_unsettled = report.search is :failed(_) or not report.new.is_empty()
  not is_unsettled or roster.run_round().search != :skipped
}
