# probefinder

A bus driver for the temperature probes that hang from one wire in a grain silo, and a simulated silo to run it on. It discovers the probes by walking the tree of their serial numbers, copes with those that drop out, and reads their temperatures.

Add it to a program with `stet add DIR silo/probefinder`, where DIR is this folder.

```stet
import silo/probefinder { Serial, Temperature, Wire, find_probes, read_temperature }
import silo/probefinder/simulator { Probe, Silo }

fn main() {
  var silo = Silo([
    Probe { serial: Serial(7).bits, temperature: Temperature { hundredths: 1825 } },
    Probe { serial: Serial(42).bits, temperature: Temperature { hundredths: -150 } },
  ])

  with Wire = edit silo {
    for serial in find_probes().probes {
      temperature = read_temperature(serial) catch error {
        Console.print("{serial}: {error}")
        continue
      }

      Console.print("{serial}: {temperature}")
    }
  }
}
```

demo/main.stet surveys a silo in which several things go wrong. Build it with `stet build demo/main.stet -o tmp/demo`, and run `tmp/demo`.

| Name | What it does |
|-|-|
| `find_probes(max_passes = 100_000)` | Returns `probes`, in rising order, and `refused`, the bits of each serial number that failed its checksum. It fails with `:shorted` or `:too_many_passes`. |
| `read_temperature(serial)` | Returns hundredths of a degree Celsius. It fails with `:no_answer`, `:bad_checksum`, `:disturbed` or `:shorted`, and is safe to try again. |
| `Serial(id)`, `Serial.from_bits(bits)` | Make a serial number from a 48-bit id, or check a saved one's `bits`. |
| `Wire` | The port that the driver uses. To drive another bus, provide its `reset()` and `slot(level)`. |
| `Silo(probes)` | A simulated `Wire`. It counts bus time in `resets` and `slots`, each of which is one tick. |
| `silo.schedule(after, event)` | After that many ticks, does `:unplug(bits)`, `:plug(probe)` or `:short(ticks)`. |

## The protocol
The wire rests high, and anyone who pulls it low wins. Every exchange begins with a reset and an 8-bit command, and every field goes highest bit first. A serial number is a 48-bit id and its CRC-16/CCITT-FALSE.

| Command | What follows | Slots in all |
|-|-|-|
| Search, `0xf0` | For each of the 64 bits, the probes send the bit and its complement. The driver sends its choice, and those that differ go quiet. | 202 |
| Read, `0x55` | The driver sends a serial number. That probe sends a signed 16-bit temperature, a 1, and the CRC of its id and that temperature. | 107 |

The probe ends both with a *sign-off*, a high slot and then a low one, which neither a silent wire nor a shorted one can give. The driver also listens to each bit that it sends, and abandons the exchange if the wire differs.

Between passes the driver remembers one number, the *floor*. A pass goes to the lowest serial number that isn't below the floor, and the deepest branch that it passed over is the next floor. If its branch has died, it takes the next live one that it can reach, or else stops early and leaves that to the next pass.

test/stress.stet finds and reads 5,000 probes in about 40 ms, and 100,000 in about a second.

## What's proved
These hold whatever the wire does, as long as its two operations return.
- A search ends, after at most `max_passes` resets. It fails only if a reset finds the wire shorted, or all those passes were used.
- A search that succeeds reports no probe twice.
- A search that succeeds reports every probe with a good serial number that kept answering: no reset was met with silence, and whenever the path matched that probe, its next bit and its sign-off were heard. That a connected probe is heard in this way, slot by slot, is only tested.
- Every serial number that's reported has passed its checksum. A temperature is given only if the bits received had its checksum and a sign-off followed. That the checksum is the standard CRC, and which damage it catches, are only tested.
- A search reports nothing if the wire is always high, or always low, when the driver leaves it alone.
- Nothing panics, unless a caller passes a number outside its type, such as an id of over 48 bits, or the simulator's count of resets or slots passes 2^56. Those are checked at run time.

## What's only tested
- A healthy wire takes exactly one pass per probe, and dropouts add none. So a search without shorts succeeds if `max_passes` is at least the number of probes.
- Probes that drop out, or come back, at any tick of a search hide no others. One that drops out at any tick of its reading gives `:no_answer`.
- A short at any tick neither hides a probe nor invents one, and gives no wrong temperature.
- A connected probe's reading succeeds. Up to three wrong bits in a serial number or a reading are caught. Like any 16-bit checksum, it passes about one in 65,536 messages that are garbled at random.
- The simulator agrees, slot by slot, with a plain one in which each probe listens for itself.
