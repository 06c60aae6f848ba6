# Reviews

## 2027-01-06, at a7a3825
One bug, which shows only on a caller's own `Wire`. None was found on the simulator. Ticks count from 0 at the first reset.

### Bug: a brief cable outage hides probes with no warning
- **Input:** `find_probes()` on a `Wire` that wraps a `Silo` with ids 1, 2 and 3. The cable is open for ticks 354 to 356: each of those slots returns the level that the driver sent, and doesn't reach the silo. So the probes carry on from where they were. Nothing else goes wrong.
- **Right answer:** all three probes, or `lost_contact`. That's rule 7 in NOTES.md, and README.md called it proved for any `Wire`. Neither said that an outage has to last until the next reset.
- **What it did:** it gave just id 1, refused `0x29f39`, which no probe has, and didn't warn. A default roster then read one probe of the three until round 11.
- **Also:** with ids 1 to 36, let the probes hear tick 135, but the driver read it as high. The search gave just ids 32 to 36, with nothing refused and no warning, and a roster read those five until round 11.

Both look to the driver like a healthy wire with other probes, so the owner may have to decide what rule 7 covers.

### Known gaps that could hurt, for the owner to decide
1. **Two probes with one serial number can hide a hot spot.** Two with id 7, at 18.08 °C and 40.49 °C, read as 18.08 °C with no error. At 10.43 °C and 31.82 °C they read as 10.26 °C. About 1 in 1,800 pairs passed the checksum, of 4.9 million from 10 °C to 50 °C, and none gave the warmer temperature.
2. **Two shorts in one reading can give a wrong temperature.** Id 7 at 44.72 °C, with a short of 1 tick at tick 76 and one of 11 at tick 96, reads as 3.76 °C. That was 10 of 6.8 million pairs of shorts aimed at the temperature and its checksum.
3. **A search that warns but adds no probe isn't repeated, even a roster's first.** With ids 1, 2 and 3, a roster saved as 1, and all three unplugged at tick 50 and plugged back in at 51, probes 2 and 3 go unread until round 11. The example in README.md never looks at `lost_contact`, so its user would see nothing.
4. **Two shorts in a search can put a probe that doesn't exist on a roster.** With just id 33,985, a short of 51 ticks at tick 150 and one of 1 at tick 202, id 33,984 joins too, though the search warns. It's lost in round 3, and stays until it's forgotten.

The open question in NOTES.md is real, but costs only a false warning: a search for batch 2 warns if the wire's one probe, of batch 3, is unplugged at tick 25.

### What else was tried, with no fault found
All from a separate program that added the package with `stet add`, apart from the demo and the stress test.
- A million searches against known answers, with up to nine probes whose ids and batches are mostly at the ends of their ranges. They had a healthy wire, one short, dropouts, both, or an outage of the whole cable, with `max_retries` just the short's length. One spare pass was always enough for a short.
- 100,000 rounds with a batch, two tries, repeated saved probes of any batch, and a short in each round.
- The README's example, the demo and the stress test. Finding and reading 100,000 probes took under a second. Forgetting that many one by one, or plugging them into the simulator, took about 4 s, and 5,000 took at most about 20 ms.

## 2027-01-06, again, at 04af9c4
One bug, which is in the simulator's speed. No new one was found in the driver or the roster, and the bug above is still open. Ticks count as above.

### Bug: scheduling a season's events in time order takes minutes
- **Input:** a `Silo` with ids 1 to 60, and a one-tick short every 2,000 ticks, which is the noise in the ticket that asked for rosters. For 90 days at a round a minute, that's `for n in 1..=505_440 { silo.schedule(n * 2000, :short(1)) }`, and then 129,600 rounds.
- **Right answer:** the loop takes well under a second. The same events take 47 ms if they're scheduled latest first, and the rounds themselves take about 30 s. Earliest first is how a caller would write it, or replay a log, and README.md asks for no order.
- **What it did:** the loop took 141 s, and 154 s in another run, from `stet build`. Twice the events take four or five times as long: 0.8 s for 48,750, 3.5 s for 97,500 and 19 s for 195,000. Every temperature was then right, in either order.

### More gaps that could hurt, for the owner to decide
1. **One bad contact can leave most of a silo unread, with no warning.** On the simulator, with ids 1 to 36, unplug 2 to 36 at tick 50 and plug them back in at 51. A default roster finds just id 1, doesn't warn, and reads one probe of the 36 until round 11. The search is as quiet for every tick from 0 to 148. README.md says that a search with no warning can lack a probe.
2. **In the same way, a silo can look as if it isn't wired up.** Take probes 1:1, 2:1, 2:2 and 3:1, written as batch:number, and unplug both of batch 2 for one tick, at any from 0 to 54. A search for batch 2 finds nothing and doesn't warn. An empty roster would search again, but one saved as 1:1 reads none of batch 2 until round 11.
3. **One brief break in a reading can give a wrong temperature.** On the first review's `Wire`, whose probes don't hear the slots while the cable is open, id 3 at 37.14 °C reads as -0.61 °C if it's open for ticks 73 to 82 of the reading. A roster keeps that as `last_good`. That was 5 of 21 million breaks, each of which passed the checksum. README.md says what such a break does to a search, but not to a reading, and rule 4 in NOTES.md says that silence is never mistaken for a temperature.
4. **A probe with a damaged serial number can go unwatched all season.** With id 1, and id 2 at 60 °C with its lowest checksum bit wrong, id 2 shows only in `refused`, in the rounds that search. The example in README.md never prints that list. If the damage is in the batch's bits, as with bit 60 of 2:2's serial number, a roster for batch 2 doesn't show it anywhere.
5. **Rosters that share a wire have to take turns, and README.md doesn't say so.** Three rosters, for three batches of 36, ran on three cores through `cores.map` and one `locked` `Wire`. After 200 searches each, two of them had only 3 to 21 probes, and up to 8 of a roster's searches lacked probes with no warning. No temperature was wrong. Under `tasks.map`, all was right.

### What else was tried, with no fault found
All from separate programs that added the package with `stet add`.
- 300,000 rounds against known answers, each with a short, and with probes that came, went and changed temperature between rounds. Probes were forgotten, rosters were remade from saved serial numbers, and the settings were random. Who joined, the temperatures, `last_good`, the misses, and the lists of lost and back were all right.
- 1,800 searches of 36 probes, with random one-tick shorts in from 1 tick in 5,000 to 1 in 5. None that succeeded lacked a probe or had an invented one in `probes`. At 1 in 5, they all failed within 140,000 ticks. False warnings are common: two searches in three had one at 1 in 2,000.
- A caller's `Wire` that wraps a `Silo` and prints, with 5,000 probes, under `stet run`, and that caller's `stet test` and `stet release`.
- Forging a `Serial`, which doesn't compile, using one as a map's key, and the text of temperatures at both ends and just below zero.
