# probefinder

This Stet package is for a program that monitors the temperatures in a grain silo. Dozens of probes hang from one wire there, and the program knows none of their serial numbers. The package finds the probes, reads their temperatures, and copes with those that drop out. It comes with a simulated silo to run on.

## Getting started
Make a new program beside this package's folder, which is called probefinder here, and add the package to it.

```sh
stet new monitor tool empty
cd monitor
stet add ../probefinder silo/probefinder
```

Replace src/main.stet with the program below. It makes a simulated silo with two probes, and a *roster*, which remembers the probes that it finds. In each *round*, the roster searches for probes if that's due, and then reads them all.

```stet
import silo/probefinder { Serial, Temperature, Wire }
import silo/probefinder/roster { Roster }
import silo/probefinder/simulator { Probe, Silo }

fn main() {
  var silo = Silo([
    Probe { serial: Serial(7).bits, temperature: Temperature { hundredths: 1825 } },
    Probe { serial: Serial(42).bits, temperature: Temperature { hundredths: -150 } },
  ])

  silo.schedule(700, :unplug(Serial(42).bits))  // This probe drops out in the second round.

  var roster = Roster()
  for round in 1..=4 {
    report = with Wire = edit silo { roster.run_round() }
    Console.print("Round {round}")
    match report.search {
      :skipped => {}
      :failed(error) => Console.print("The search failed: {error}")
      :finished(survey) => {
        if survey.lost_contact {
          Console.print("The search lost contact, so it may have missed probes")
        }

        // A probe with a damaged serial number is never read, so this is the only sign of it.
        for bits in survey.refused {
          Console.print("0x{bits.hex(1)} is refused, since it failed its checksum")
        }
      }
    }

    for serial in report.new { Console.print("{serial} is new") }
    for status in report.probes {
      match status.reading {
        :temperature(temperature) => Console.print("{status.serial}: {temperature}")
        :failed(error) => Console.print("{status.serial}: {error}")
      }
    }

    for serial in report.lost { Console.print("{serial} is lost") }
    for serial in report.back { Console.print("{serial} is back") }
  }
}
```

Run it with `stet run`. It prints each probe's serial number and temperature, until the second probe drops out and is counted as lost.

```text
Round 1
000000000007-7ef7 is new
00000000002a-8b38 is new
000000000007-7ef7: 18.25 °C
00000000002a-8b38: -1.50 °C
Round 2
000000000007-7ef7: 18.25 °C
00000000002a-8b38: the probe didn't answer, or dropped out before it had finished
Round 3
000000000007-7ef7: 18.25 °C
00000000002a-8b38: the probe didn't answer, or dropped out before it had finished
Round 4
000000000007-7ef7: 18.25 °C
00000000002a-8b38: the probe didn't answer, or dropped out before it had finished
00000000002a-8b38 is lost
```

Read [Limits](#limits) before you rely on it. For a longer example, demo/main.stet watches a silo for a dozen rounds, in which several things go wrong. In this package's folder, build it with `stet build demo/main.stet -o tmp/demo`, and run `tmp/demo`.

## How it works
The wire rests high, and the driver or any probe can pull it low. A *short* holds it low for a while. The driver uses the wire in two ways. A *reset* wakes every probe, and shows whether any is there. A *slot* carries one bit. Each takes one *tick* of bus time.

A probe's *serial number* is a 48-bit id and its checksum. The highest 16 bits of the id name the factory *batch* that the probe came from.

A *search* finds the serial numbers, one in each *pass*. After a reset, all the probes send their serial numbers together, a bit at a time. Where some have a 0 and others a 1, the pass has met a *fork*. It follows one *branch*, and leaves the other for a later pass. The probe at the end *signs off*, to show that it's still there. So a healthy wire costs one pass for each probe.

A *reading* asks one probe for its temperature, by its serial number.

The driver listens to each bit that it sends. If the wire changes one, either way, that pass is *spoiled*, or that reading fails. A spoiled pass or a shorted reset is a *setback*.

## Rounds
Most programs need only a roster, from `silo/probefinder/roster`.

| Name | What it does |
|-|-|
| `Roster(saved = [], settings = Settings {})` | It makes a roster from saved serial numbers, in any order. Repeats are ignored. |
| `roster.run_round(force_search = false)` | It searches if that's due or forced, reads every probe on the roster, and returns a `Report`. It never fails, and nothing else on a roster uses the wire. |
| `roster.probes()` | It lists the roster's serial numbers, in rising order. |
| `roster.forget(serial)` | It takes a probe off, with its history. It does nothing for an unknown one. |

| `Settings` | Default | What it sets |
|-|-|-|
| `interval` | 10 | The rounds from one search to the next. At least 1. |
| `tries` | 3 | The readings that a round may try for each probe. At least 1. |
| `patience` | 3 | The misses in a row after which a probe is lost. At least 1. |
| `max_passes` | 100,000 | The search's limit on passes. |
| `max_retries` | 1,000 | The search's limit on setbacks in a row, and the readings' on shorted resets in a row. |
| `batch` | none | The batch that every search is for. |

**Searching.** A round begins with one search just when:
- it's the roster's first, the roster is empty, or the caller forces one, or
- the latest search, forced or not, was `interval` rounds ago, or
- the previous round's search failed, added a probe, or was the roster's first to succeed.

Each probe that it finds joins the roster. A serial number that fails its checksum never joins, and a failed search adds nothing. Whatever the search does, the round goes on. By default, a healthy silo is searched in rounds 1, 2, 12, 22 and so on.

**Reading.** Every probe on the roster is then read, in rising order. A failed reading is repeated at once, up to `tries` in all, and the first temperature stands. A shorted reset isn't a try, and is repeated at once. The readings put up with `max_retries` of those in a row, counted apart from the search's, and any other reset starts the count over. At one more, that probe and all after it get `:shorted`, with no more bus time.

**Lost and back.** A round that gives a probe no temperature is a *miss*, whatever the error. After `patience` misses in a row, the probe is *lost*. It stays on the roster, and gets just one try in each round until it gives a temperature. Then it's *back*. Any temperature clears a probe's misses, and being found by a search doesn't.

| `Report` | What it holds |
|-|-|
| `search` | `:finished(survey)` with all that `find_probes` returned, `:failed(error)` or `:skipped`. |
| `probes` | A `Status` for each probe on the roster, in rising order. It has the `serial`, and this round's `reading`, which is `:temperature(temperature)` or else `:failed(error)` with the last error. It also has `last_good`, the latest temperature from this round or an earlier one if there is any, `misses` in a row, and `is_lost`. |
| `new`, `lost`, `back` | The probes that this round's search added, that became lost in this round, and that came back, each in rising order. One can be both new and lost. |

## Single searches and readings
A roster is built on these, from `silo/probefinder`, and you can call them yourself.

| Name | What it does |
|-|-|
| `find_probes(max_passes = 100_000, max_retries = 1000, batch = none)` | It searches the whole wire, or just one batch, and returns a `Survey`. It fails with `:shorted`, `:noisy` or `:too_many_passes`. |
| `read_temperature(serial)` | It tries one reading, and returns hundredths of a degree Celsius. It fails with `:no_answer`, `:bad_checksum`, `:shorted`, or `:disturbed` if the wire changed one of the driver's bits. It's safe to try again. |
| `Serial(id)`, `Serial.from_bits(bits)` | They make a serial number from a 48-bit id, or check a saved one's `bits`. |
| `serial.batch()` | It returns the serial number's `Batch`, from 0 to 65,535. |

A `Survey` has the `probes` that were found, in rising order, and the warning `lost_contact`. Its list `refused` has the bits of each *damaged* serial number, which is one that failed its checksum. Such a probe costs a pass like any other.

### Retries
A search tries again at once after a setback, and keeps what it has found. It puts up with `max_retries` setbacks in a row, which may be 0, and any other pass starts the count over. At the next it fails, with `:shorted` if that one was a reset, and otherwise with `:noisy`.

A spoiled pass counts toward `max_passes`, and a shorted reset doesn't. If one pass exhausts both limits, the error is `:noisy`.

### Lost contact
`lost_contact` tells you to search again. The search still succeeds with what it found, and the warning costs no bus time. It's true just when one of these happens:
- A reset meets silence after an earlier one was answered.
- A pass stops because no probe answers on its branch, or none signs off. The one exception is in a search for a batch, when the first pass finds none of the batch, and another batch's probe answers after the slot that the batch left high. That shows that the batch is missing, and not the whole cable.
- A branch that was left for later turns out to be empty, even if that pass finds a probe elsewhere. A search for a batch never leaves another batch's branch for later, so those don't count.

## Batches
Several silos often share one wire, and each silo's probes come from one batch. So a search or a roster can keep to a batch.

```stet
survey = find_probes(batch: 2)
var roster = Roster(saved, Settings { batch: 2 })
```

A search for a batch reports only that batch's probes, and on a healthy wire it costs one pass for each, however many others there are. A damaged serial number belongs to the batch that its first 16 bits name. `max_passes`, `max_retries` and the errors are those of any search.

A batch that isn't wired up is no fault. On a healthy wire, both lists are empty and there's no warning, for at most one pass.

A roster with a batch searches only for that batch, so no other's probes can join. Saved probes of any batch stay on it, and are read like the rest.

## The simulator and other wires
The driver reaches the wire through the port `Wire`. To drive another bus, provide its `reset()` and `slot(level)`. The simulator, in `silo/probefinder/simulator`, is one such provider.

| Name | What it does |
|-|-|
| `Silo(probes)` | It makes a simulated `Wire`, which counts bus time in `resets` and `slots`. |
| `silo.schedule(after, event)` | After that many ticks, it does `:unplug(bits)`, `:plug(probe)` or `:short(ticks)`. Events may be scheduled in any order, and those due together happen in the order in which they were scheduled. |

## Limits
### A probe can go unread
- **A probe can join the roster only when a round searches.** So one that's plugged in later goes unread until the next search, which may be `interval` rounds away. To search now, call `roster.run_round(force_search: true)`.
- **A search with no warning can still lack a probe.** One can leave without the driver ever noticing, if nothing had yet shown that it was there, or if another still answers on its branch. And a cable that's out at the start looks like an empty wire.
- **A missed probe can wait for the interval.** One search can't tell that it missed a probe. So a probe that two searches running both miss, or that a later search misses while adding nothing, goes unread until the next is due. That's so even if the search raised `lost_contact`.
- **A probe with a damaged serial number can't be read.** The only sign of it is in a search's `refused`, so show that list, as the example does.
- **Damage in a serial number's first 16 bits hides that probe from its own batch's roster.** The number then names another batch, so that roster doesn't even list it as refused. A search with no batch shows it in `refused`, so run one now and then.

### An answer can be wrong
- **A brief break can go unnoticed.** If probes lose contact and then answer again before the next reset, a search can leave them out with no warning, even if the break was in the whole cable. It can also list a refused serial number that no probe has. In a reading, such a break can, rarely, give a wrong temperature whose checksum happens to be right.
- **Two shorts in one reading, or two probes with one serial number, can give a wrong temperature** in the same way. Like any 16-bit checksum, this one passes about one in 65,536 messages that are garbled at random.
- **Several shorts in a search can invent a serial number.** It's nearly always refused. If it isn't, it joins the roster, and stays until it's forgotten.
- **Noise can raise `lost_contact` when no probe has left,** as a short that looks like a fork does.

### What your program has to allow for
- **Whoever shares a wire has to take turns, a whole round, search or reading at a time.** Locking each reset and slot isn't enough. Every probe hears them all, whatever its batch, so callers spoil each other's exchanges. Searches then fail or lack probes, sometimes with no warning, readings fail, and a roster can go without most of its probes however often it searches. Run the rosters one after another, or if cores share a locked wire, hold it for each round with `atomic Wire { roster.run_round() }`.
- **Your own `Wire` may not sleep or wait for a device,** in either of its operations.
- **A short can waste passes,** so leave some to spare in `max_passes`. A search that needs more fails, and reports no probes.
- **A number outside its type panics,** such as an id of over 48 bits or an `interval` of 0.
- **Forgetting 100,000 probes one by one takes seconds,** and so does plugging that many into the simulator one by one. For 5,000, either takes about 20 ms or less.

## The protocol
Every *exchange* begins with a reset and an 8-bit command, and every field goes highest bit first. The checksums are CRC-16/CCITT-FALSE.

| Command | What follows | Slots in all |
|-|-|-|
| Search, `0xf0` | For each of the 64 bits, the probes send the bit and its complement. The driver sends its choice, and those that differ go quiet. | 202 |
| Read, `0x55` | The driver sends a serial number. That probe sends a signed 16-bit temperature, a 1 and a 0, and the CRC of its id and that temperature. | 108 |

The probe ends both with its sign-off, a high slot and then a low one, which neither a silent wire nor a shorted one can give. The driver abandons an exchange as soon as the wire changes one of its bits.

The driver steers by one number, the *floor*. A pass goes to the lowest serial number that isn't below the floor, and the deepest branch that it passed over is the next floor. If its branch has died, it takes the next live one that it can reach, or else stops early and leaves that to the next pass. The driver also remembers where the last pass met forks, so that it notices when one of their branches empties.

In a search for a batch, each pass first chooses that batch's 16 bits, whatever forks it meets. If no probe has one of them, the pass stops, and so does the search. When the missing bit is a 1, the probes with a 0 have answered before its slot, so the first pass follows them for one more bit to see that the cable is still there.

## What's proved
The proofs are about the level that the driver sent in each slot, and the level that the wire had. They hold for any `Wire` whose two operations return. They stop at that port, so whatever puts a probe's exact levels on the wire is taken for that probe. transcript.stet says what a probe does in each slot, and shares no code with the driver or the simulator.

Two phrases have a narrow meaning here:
- A probe *stays connected* if no reset meets silence, and the wire is low in every slot in which that probe should pull it.
- A probe or the cable *drops out* if it goes quiet and stays quiet at least until the next reset. A probe that's plugged in waits for a reset too. The simulator's probes do both.

**A search**

With a batch, the probes that it has to report, and may spend a pass on, are that batch's. Others may be on the wire too.

What it reports, if it succeeds:
- It reports just the serial numbers that it heard to the end: in one pass, the wire carried the command, all 64 bits and the sign-off. So a wire that's always silent, or always low, gives none.
- It reports every probe that stayed connected, whatever else happened on the wire. One with a damaged serial number is in `refused`, and any other is in `probes`.
- It reports nothing twice, and nothing outside its batch. Both lists are in rising order.
- It invents no serial number, if the only trouble is probes that drop out or are plugged in.

When it warns, if it succeeds:
- If the whole cable drops out after a reset was answered, and every probe was connected until then, it reports them all or raises `lost_contact`.
- Silence at a reset raises the warning just when an earlier reset was answered, so an empty wire doesn't.
- There's no warning if it has probes to find, they all stay connected, and the only trouble is shorted resets, or other batches' probes that come and go.
- A healthy wire that has only other batches' probes gives two empty lists and no warning, for one pass.

What it costs:
- It ends, after at most `max_passes` passes of at most 202 slots each, and at most `max_passes` × (`max_retries` + 1) resets.
- If the only trouble is shorted resets, and probes that drop out or are plugged in, it takes at most one pass for each probe, or one if there are none. So it doesn't run out of passes if `max_passes` allows that many, and it isn't `:noisy`. If it has probes to find and they all stay connected, a search that succeeds takes exactly one pass for each.

When it fails:
- It fails with `:shorted` or `:noisy` just when it has met more than `max_retries` setbacks in a row, and then at once. The error is `:shorted` just when the last reset was shorted. Otherwise it fails only if all its passes were used.
- If the only trouble is probes that come and go, and shorts that add up to at most `max_retries` ticks, it gives neither of those two errors. How many passes a short can waste isn't proved.

**A reading**
- It gives a temperature only if, after one reset, the wire carried the command, that probe's serial number, that temperature with its checksum, and a sign-off.
- It succeeds, with the probe's own temperature, if the reset is answered, the probe stays connected and nothing else disturbs the wire.
- If the only disturbance is one short, of any length, it gives that probe's temperature or fails, even if the probe drops out too. If the probe was never there, it fails.

**A round**
- It ends, never fails, and reports each probe on the roster exactly once, in rising order.
- It takes no probe off the roster, and adds just those that its search found, which it lists as new. If the roster has a batch, they're all of that batch. Forgetting takes off just that probe, and leaves the others' histories alone.
- It searches just when the rules above say, once and before any reading, for its settings' batch and within their limits, and reports that search's own result or error.
- Whatever the wire did, a roster's second round searches, and so does the round after a search that failed or added a probe.
- It gives a probe a temperature just when one of this round's readings of that probe gave it, so an old one is never given as this round's.
- It uses the wire only for its search and its readings. If no reading fails, as none does on a healthy wire with the whole roster connected, it takes exactly one for each probe.
- A probe goes without a temperature only if it has had all its tries, or the round has met more than `max_retries` shorted resets in all, counting its search's.
- Each probe's misses, its latest temperature, whether it's lost, and the lists of lost and back follow the rules above, from that probe's own history.

**The whole package**
- A `Serial`'s batch is the highest 16 bits of its id.
- Every `Serial` has passed its checksum, and both checksums are CRC-16/CCITT-FALSE, as defined a bit at a time.
- Nothing panics, unless a caller passes a number outside its type, such as an id of over 48 bits or an `interval` of 0, or a probe's count of misses or the simulator's count of resets, slots or events passes 2^56. Those are checked at run time.

## What's only tested
- The simulator's probes behave as transcript.stet says, so its runs meet the conditions above. It also agrees, slot by slot, with a plain simulator in which each probe listens for itself.
- The simulator's events happen at their ticks, and those due together happen in the order in which they were scheduled. test/season.stet schedules half a million in each of several orders, in about 50 ms each.
- `max_passes` is 100,000 by default, and a search finds that many probes. `max_retries` is 1,000 by default.
- `lost_contact` follows its exact rule beyond the cases above, as when only some probes have left a branch. It's compared with a plain model that sees only the wire.
- One short during a search invents no probe, even if a probe drops out too. A pass in which a 0 didn't get through costs one more pass.
- With at least two tries, one short of at most `max_retries` ticks costs no connected probe on the roster its temperature, unless it was already lost. That's tried at every tick of a small silo's round, with shorts of several lengths.
- Whatever happened in a roster's first round, a healthy second with passes to spare reads every undamaged probe that the roster searches for.
- On a healthy wire whose probes don't change, a roster that finds probes searches unasked only in rounds 1 and 2, and then once every interval.
- A round follows the rest of its rules for reading. Those are the readings' order, that a probe gets no more than its tries, which error it's left with, that shorted resets count only in a row and apart from the search's, and that giving up on them costs no more bus time. Whole seasons are compared with a plain model, report by report and in bus time.
- Rosters on several cores that take turns at one wire, a round at a time, each find and read their whole batch.
- The example at the top prints what's shown. It also prints each refused number, and says when a search failed or lost contact. test/readme.sh runs it.
- The defaults for `interval`, `tries`, `patience` and `batch` are as listed.
- A failed reading gives the right error, such as `:no_answer` for a probe that drops out at any tick.
- Up to three wrong bits in a serial number or a reading are caught.
- test/stress.stet finds and reads 5,000 probes in about 40 ms, and 100,000 in about a second. A round that searches takes about as long.
