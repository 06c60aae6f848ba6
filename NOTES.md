# Notes

## Open questions
None.

## Rules that must always hold
In a search for a batch, the probes that rules 1, 6, 7 and 8 count are that batch's.

1. Every probe that stays connected throughout a search is reported, however many others vanish.
2. No probe is reported twice.
3. A serial number or a reading that fails its checksum is refused.
4. A silent or shorted wire is never mistaken for a probe, or for a temperature, and nor is a dropout together with one short. A dropout, like the silence, is one that lasts until the next reset.
5. A search always ends, whatever the wire does.
6. A healthy wire costs one pass per probe, and never raises `lost_contact`.
7. If the whole cable drops out at any tick after a reset was answered, the dropout lasts until the next reset, and nothing else goes wrong, the search either reports every probe or raises `lost_contact`.
8. One short of at most `max_retries` ticks never fails a search that has passes to spare, and never hides a connected probe.
9. Every round ends, and reports each probe on the roster exactly once.
10. Only forgetting takes a probe off the roster.
11. An old temperature is never given as this round's.
12. On a healthy wire with the whole roster connected, a round costs one reading per probe, plus just the search's own cost if it searches.
13. With at least two tries, one short of at most `max_retries` ticks costs no connected probe on the roster its temperature, unless it was already lost.
14. A search for a batch never reports a serial number outside it, whatever the wire does. So only that batch's probes can join a roster that has one.
15. On a healthy wire that has none of the batch, a search gives two empty lists and no warning, for at most one pass.
16. Whatever the wire did in a roster's first round, its second searches. If the wire is healthy then, and there are passes to spare, that round reads every undamaged probe that the roster searches for.
17. On a healthy wire whose probes don't change, a roster that finds probes searches unasked only in rounds 1 and 2, and then once every interval.
18. The simulator's events happen at their ticks, and those due together happen in the order in which they were scheduled.

## Other rules
- A shorted reset doesn't count as answered, so silence after only those is an empty wire.
- The wire can spoil a pass by changing a bit that the driver sent either way. A reading fails with `:disturbed` instead.
- Every fork that a pass went by counts as left for later, and not just the deepest. So with ids 0, 1 and 2, and 2 unplugged at tick 203, the search warns.
- The forks that a spoiled pass saw are forgotten, since they may be noise. A branch that it had found empty still raises `lost_contact`.
- A spoiled pass doesn't show that a batch is there either. So if the first pass is spoiled, and the next finds none of the batch, there's no warning.
- A probe that is plugged in, or back in, during a search may be reported or not.
- A probe that was found and then dropped out stays in the search's result.
- A probe with a damaged serial number costs a pass like any other, and can't be read.
- Two probes with the same serial number are reported as one, and their readings collide, which nearly always fails the checksum unless they agree.
- Each round's readings start their count of shorted resets at 0, even if the round before gave up on a short.
- A search that failed, or that the caller asked for, starts the interval over like any other.
- A search that warns, or finds nothing, still counts as a roster's first to succeed.
- Forgetting a probe doesn't move the next search, unless it leaves the roster empty. If it's still connected, that search adds it like any new probe, and so is repeated.
- A roster that starts from saved serial numbers knows nothing else of them, so none is lost or has a latest temperature.
