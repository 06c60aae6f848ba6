# Notes

## Open questions
- **How many passes may a search take?** SPEC.md says that a search always ends, and sets no limit on probes. A broken device that answers both ways at every bit looks like 2^64 probes, and no driver can tell the difference. So a search fails after a number of passes that the caller can set, 100,000 by default.
- **What about a probe that is plugged in, or back in, during a search?** SPEC.md doesn't say. It may be reported or not, but never twice.

## Rules that must always hold
1. Every probe that stays connected throughout a search is reported, however many others vanish.
2. No probe is reported twice.
3. A serial number or a reading that fails its checksum is refused.
4. A silent or shorted wire is never mistaken for a probe, or for a temperature.
5. A search always ends, whatever the wire does.
6. A healthy wire costs one pass per probe.

## Other rules
- A search that finds the wire shorted at a reset fails at once, even if the short is brief, and returns none of the probes that it had found.
- A pass in which the wire changes a bit that the driver sent, either way, is run again, and counts toward `max_passes`. A reading fails with `:disturbed`.
- A probe that was found and then dropped out stays in the search's result.
- A probe with a damaged serial number costs a pass like any other, and can't be read.
- Two probes with the same serial number are reported as one, and their readings collide.
