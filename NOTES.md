# Notes

## Rules that must always hold
A *dropout* is a silence that lasts until the next reset. In a search for a batch, the probes that these rules count are that batch's.

1. A search reports every probe that stays connected throughout, however many others vanish, and it reports no probe twice.
2. A serial number or a reading that fails its checksum is refused.
3. A dropout or a shorted wire is never mistaken for a probe, or for a temperature, and nor is a dropout together with one short.
4. Every search and every round ends, whatever the wire does.
5. On a healthy wire, a search never raises `lost_contact`, and costs one pass per probe. If there are none, it gives two empty lists, for at most one pass. With the whole roster connected, a round costs one reading per probe, plus its search if it has one.
6. If the whole cable drops out at any tick after a reset was answered, and nothing else goes wrong, the search either reports every probe or raises `lost_contact`.
7. One short of at most `max_retries` ticks never fails a search that has passes to spare, and never hides a connected probe. With at least two tries, it costs no connected probe on the roster its temperature, unless that probe was already lost.
8. A search for a batch never reports a serial number outside it, whatever the wire does. So only that batch's probes can join a roster that has one.
9. A round reports each probe on the roster exactly once, and only forgetting takes one off.
10. An old temperature is never given as this round's.
11. Whatever the wire did in a roster's first round, its second searches. If the wire is healthy then, and there are passes to spare, that round reads every undamaged probe that the roster searches for.
12. On a healthy wire whose probes don't change, a roster that finds probes searches unasked only in rounds 1 and 2, and then once every interval.
13. The simulator's events happen at their ticks, and those due together happen in the order in which they were scheduled.

## Other rules
- A shorted reset doesn't count as answered, so silence after only those is an empty wire.
- Every fork that a pass went by counts as left for later, and not just the deepest. So with ids 0, 1 and 2, and 2 unplugged at tick 203, the search warns.
- What a spoiled pass heard may be noise, so it shows neither a fork nor that a batch is there. So if the first pass is spoiled, and the next finds none of the batch, there's no warning. But a branch that it had found empty still raises `lost_contact`.
- A probe that is plugged in, or back in, during a search may be reported or not. One that was found and then dropped out stays in the result.
- Two probes with the same serial number are reported as one. Their readings collide, which nearly always fails the checksum unless they agree.
- Each round's readings start their count of shorted resets at 0, even if the round before gave up on a short.
- A search that warns, or finds nothing, still counts as a roster's first to succeed.
- A forgotten probe that's still connected is new again at the next search, which is then repeated like any that adds a probe.
- A roster that starts from saved serial numbers knows nothing else of them, so none is lost or has a latest temperature.
