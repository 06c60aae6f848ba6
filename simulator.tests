import ./probefinder { Serial, read_temperature }
import ./tests/helpers { probe, silo_of }

fn send_byte(byte: u8) {
  for place in reverse 0..8 { _ = Wire.slot(has_bit(byte, place)) }
}

fn start_search() {
  expect Wire.reset() == :present
  send_byte(0xf0)
}

fn read_pair() -> (Bool, Bool) { (Wire.slot(true), Wire.slot(true)) }

const top_bit: u64 = 1 << 63

test "an empty wire is silent, and follows the driver" with Wire = Silo([]) {
  expect Wire.reset() == :silent
  expect Wire.slot(true)
  expect not Wire.slot(false)
}

test "a lone probe sends each bit and then its complement" (serial: u64) {
  with Wire = Silo([Probe { serial }]) {
    start_search()
    for place in reverse 0..64 {
      bit = has_bit(serial, place)
      expect read_pair() == (bit, not bit)
      _ = Wire.slot(bit)
    }

    expect read_pair() == (true, false)  // The probe signs off.
    expect read_pair() == (true, true)
  }
}

test "probes that differ collide, and the driver's choice silences one" {
  with Wire = Silo([Probe { serial: top_bit }, Probe { serial: top_bit - 1 }]) {
    choice = each(false, true)
    start_search()
    expect read_pair() == (false, false)
    _ = Wire.slot(choice)
    expect read_pair() == (not choice, choice)

    // A reset wakes both.
    start_search()
    expect read_pair() == (false, false)
  }
}

test "probes ignore a command that they don't know" with Wire = Silo([Probe { serial: 0 }]) {
  _ = Wire.reset()
  send_byte(0x0f)
  expect read_pair() == (true, true)
}

test "the silo counts bus time" with Wire = Silo([Probe { serial: 0 }]) {
  start_search()
  expect Wire.resets == 1 and Wire.slots == 8
}

test "an unplugged probe falls silent at once" with Wire = Silo([Probe { serial: 0 }]) {
  start_search()
  Wire.schedule(0, :unplug(0))
  expect read_pair() == (true, true)
  expect Wire.reset() == :silent
}

test "a probe that is plugged in waits for a reset" with Wire = Silo([Probe { serial: 0 }]) {
  start_search()
  Wire.schedule(0, :plug(Probe { serial: top_bit }))
  expect read_pair() == (false, true)
  start_search()
  expect read_pair() == (false, false)
}

test "a short holds the wire low for its ticks" with Wire = Silo([]) {
  Wire.schedule(1, :short(2))
  expect Wire.reset() == :silent
  expect Wire.reset() == :shorted
  expect read_pair() == (false, true)
}

// Each step either resets the wire, or schedules its one probe to come or go. The delays are short,
// so that many events are due together, even some that were scheduled at different times.
type Delay = Int where 0 <= it <= 3
type Step = reset | come(Delay) | go(Delay)

test "events happen at their ticks, and those due together in the order of scheduling" (
  steps: List<Step>,
) {
  // Whether the probe is there after each tick's last event.
  var outcomes = Map<Int, Bool>(), is_there = false
  with Wire = Silo([]) {
    for step in steps + steps + List.filled(4, Step.reset) {
      now = Wire.ticks()
      match step {
        :come(delay) => {
          Wire.schedule(delay, :plug(Probe { serial: 0 }))
          outcomes[now + delay] = true
        }
        :go(delay) => {
          Wire.schedule(delay, :unplug(0))
          outcomes[now + delay] = false
        }
        :reset => {
          is_there = outcomes.get(now) else is_there
          expect Wire.reset() == if is_there { :present } else { :silent }
        }
      }
    }
  }
}

test "a probe that's unplugged and plugged in at one tick is read only if it was plugged in last" {
  warm = probe(1, hundredths: 2000)
  with Wire = silo_of([1]) {
    Wire.schedule(0, :unplug(warm.serial))
    Wire.schedule(0, :plug(warm))
    expect read_temperature(Serial(1)) == warm.temperature
  }

  with Wire = silo_of([1]) {
    Wire.schedule(0, :plug(warm))
    Wire.schedule(0, :unplug(warm.serial))
    expect read_temperature(Serial(1)) fails :no_answer
  }
}
