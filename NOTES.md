# Notes

## Open questions
- **How many passes may a search take?** SPEC.md says that a search always ends, and sets no limit on probes. A broken device that answers both ways at every bit looks like 2^64 probes, and no driver can tell the difference. So a search fails after a number of passes that the caller can set, 100,000 by default.
- **What about a probe that is plugged in, or back in, during a search?** SPEC.md doesn't say. It may be reported or not, but never twice.
- **Should a search say that it lost contact?** If the whole cable is out for one tick, a search can succeed with few probes or none, such as 3 of 36, and looks like any other. SPEC.md allows that, since they didn't stay connected. `Survey` could instead say that a branch died or a reset went unanswered, so that a caller knows to search again.
- **Should a search outlast a brief short?** One that covers a reset fails the search, as nearly half of all 20-tick shorts do, and the caller starts again. The driver could instead retry the reset a few times, and keep what it has found.
- **Should a search give up early on a pass that keeps failing?** A glitch that repeats, such as one in every 100 slots, can spoil the same pass each time, until all of `max_passes` are spent. By default that's 20 million slots, for no result. A limit on retries would fail sooner, but might give up on a wire that would have recovered.
- **Is a 16-bit checksum enough for a reading?** In trials, two shorts in one reading gave a wrong temperature about once in a million, such as 0.00 for 21.77. Two probes with one serial number gave one that's neither's about once in 15,000. A longer checksum would make both rarer, for more bus time.
- **Will the driver run a real bus?** SPEC.md's is simulated, so `Wire`'s operations can't wait. A provider that sleeps or calls a device would need them declared with `within`, and new errors for a late answer.

## Rules that must always hold
1. Every probe that stays connected throughout a search is reported, however many others vanish.
2. No probe is reported twice.
3. A serial number or a reading that fails its checksum is refused.
4. A silent or shorted wire is never mistaken for a probe, or for a temperature, and nor is a dropout together with one short.
5. A search always ends, whatever the wire does.
6. A healthy wire costs one pass per probe.

## Other rules
- A search that finds the wire shorted at a reset fails at once, even if the short is brief, and returns none of the probes that it had found.
- A pass in which the wire changes a bit that the driver sent, either way, is run again, and counts toward `max_passes`. A reading fails with `:disturbed`.
- A probe that was found and then dropped out stays in the search's result.
- A probe with a damaged serial number costs a pass like any other, and can't be read.
- Two probes with the same serial number are reported as one, and their readings collide, which nearly always fails the checksum unless they agree.
