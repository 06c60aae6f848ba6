# Reviews

## 2027-01-06, at a7a3825
One bug, which shows only on a caller's own `Wire`. None was found on the simulator. Ticks count from 0 at the first reset.

### Bug: a brief cable outage hides probes with no warning
- **Input:** `find_probes()` on a `Wire` that wraps a `Silo` with ids 1, 2 and 3. The cable is open for ticks 354 to 356: each of those slots returns the level that the driver sent, and doesn't reach the silo. So the probes carry on from where they were. Nothing else goes wrong.
- **Right answer:** all three probes, or `lost_contact`. That's rule 7 in NOTES.md, and README.md called it proved for any `Wire`. Neither said that an outage has to last until the next reset.
- **What it did:** it gave just id 1, refused `0x29f39`, which no probe has, and didn't warn. A default roster then read one probe of the three until round 11.
- **Also:** with ids 1 to 36, let the probes hear tick 135, but the driver read it as high. The search gave just ids 32 to 36, with nothing refused and no warning, and a roster read those five until round 11.

Both look to the driver like a healthy wire with other probes, so the owner may have to decide what rule 7 covers.

### Known gaps that could hurt, for the owner to decide
1. **Two probes with one serial number can hide a hot spot.** Two with id 7, at 18.08 °C and 40.49 °C, read as 18.08 °C with no error. At 10.43 °C and 31.82 °C they read as 10.26 °C. About 1 in 1,800 pairs passed the checksum, of 4.9 million from 10 °C to 50 °C, and none gave the warmer temperature.
2. **Two shorts in one reading can give a wrong temperature.** Id 7 at 44.72 °C, with a short of 1 tick at tick 76 and one of 11 at tick 96, reads as 3.76 °C. That was 10 of 6.8 million pairs of shorts aimed at the temperature and its checksum.
3. **A search that warns but adds no probe isn't repeated, even a roster's first.** With ids 1, 2 and 3, a roster saved as 1, and all three unplugged at tick 50 and plugged back in at 51, probes 2 and 3 go unread until round 11. The example in README.md never looks at `lost_contact`, so its user would see nothing.
4. **Two shorts in a search can put a probe that doesn't exist on a roster.** With just id 33,985, a short of 51 ticks at tick 150 and one of 1 at tick 202, id 33,984 joins too, though the search warns. It's lost in round 3, and stays until it's forgotten.

The open question in NOTES.md is real, but costs only a false warning: a search for batch 2 warns if the wire's one probe, of batch 3, is unplugged at tick 25.

### What else was tried, with no fault found
All from a separate program that added the package with `stet add`, apart from the demo and the stress test.
- A million searches against known answers, with up to nine probes whose ids and batches are mostly at the ends of their ranges. They had a healthy wire, one short, dropouts, both, or an outage of the whole cable, with `max_retries` just the short's length. One spare pass was always enough for a short.
- 100,000 rounds with a batch, two tries, repeated saved probes of any batch, and a short in each round.
- The README's example, the demo and the stress test. Finding and reading 100,000 probes took under a second. Forgetting that many one by one, or plugging them into the simulator, took about 4 s, and 5,000 took at most about 20 ms.
