// The driver's claims take it that probes behave as transcript.stet says. A description that no
// wire could meet would make them empty, so these tests hold the simulator to it.

import ./probefinder { ProbeId, Serial, Temperature, find_probes, read_temperature }
import ./reading
import ./simulator { Silo }
import ./tests/bus_time { slots_per_reading, ticks_per_pass }
import ./tests/helpers { Mishap, Spot, drop_out, ids_of, probe, silo_of }
import ./tests/recorder { Exchange, Recorder }

fn slots_of(exchange: Exchange) -> List<Slot> {
  List.filled_by(exchange.sent.size, at => Slot {
    sent: exchange.sent[at],
    level: exchange.levels[at],
  })
}

fn recorded_reading(id: ProbeId, temperature: Temperature) -> List<Slot> {
  spec serial = Serial(id).bits
  tested claim is_healthy_reading(serial, reading.encode(serial, temperature), result)

  var recorder = Recorder { silo: Silo([probe(id, temperature.hundredths), probe(id ^ 1)]) }
  with Wire = edit recorder {
    _ = read_temperature(Serial(id)) catch _ {}
  }

  slots_of(recorder.exchanges[0])
}

test "a simulated reading is a healthy one" (id: ProbeId, temperature: Temperature) {
  expect recorded_reading(id, temperature).size == slots_per_reading
}

fn recorded_short(id: ProbeId, hundredths: i16, stay: u8, after: u8, ticks: u8) -> List<Slot> {
  spec serial = Serial(id).bits
  tested claim has_one_short(
    serial,
    reading.encode(serial, Temperature { hundredths }),
    stay,
    result,
  )

  var recorder = Recorder { silo: Silo([probe(id, hundredths), probe(id ^ 1)]) }
  recorder.silo.schedule(1 + Int(stay), :unplug(Serial(id).bits))  // The reset is a tick too.
  recorder.silo.schedule(after, :short(ticks))
  with Wire = edit recorder {
    _ = read_temperature(Serial(id)) catch _ {}
  }

  slots_of(recorder.exchanges[0])
}

test "a simulated short is one short" {
  set_max_claim_steps(100_000_000)
  set_time_limit(120s)
  expect recorded_short(5, 5907, 255, each(73, 80, 100), each(1, 4)).size == slots_per_reading
}

test "a simulated dropout and short are a stay and one short" {
  set_max_claim_steps(100_000_000)
  set_time_limit(120s)
  expect recorded_short(5, 5907, each(0, 85), 80, 4).size == slots_per_reading
}

const spots: List<Spot> = [:a, :b, :h]

fn recorded_search(mishaps: [Mishap]) -> List<List<Slot>> {
  tested claim every spot in spots {
    mishaps.any(mishap => mishap.trouble == :unplug(spot))
      or every slots in result { is_connected(probe(spot.id).serial, slots) }
  }

  tested claim mishaps.any(mishap => mishap.trouble is :short(_))
    or every slots in result { has_only(Spot.all.map(spot => probe(spot.id).serial), slots) }

  var recorder = Recorder { silo: silo_of(ids_of(spots)) }
  for mishap in mishaps {
    recorder.silo.schedule(mishap.tick % (3 * ticks_per_pass), mishap.event())
  }

  with Wire = edit recorder {
    _ = find_probes() catch _ {}
  }

  recorder.exchanges.map(exchange => slots_of(exchange))
}

test "a simulated search meets the claims' conditions" (mishaps: List<Mishap>) {
  expect not recorded_search(mishaps).is_empty()
}

// The whole cable is out for one tick.
fn recorded_outage(tick: u8) -> List<List<Slot>> {
  tested claim every slots in result { is_connected_until_outage(probe(1).serial, slots) }

  var recorder = Recorder { silo: silo_of([0, 1]) }
  drop_out(edit recorder.silo, [0, 1], tick)
  with Wire = edit recorder {
    _ = find_probes() catch _ {}
  }

  recorder.exchanges.map(exchange => slots_of(exchange))
}

test "a simulated cable that drops out is an outage" {
  set_max_claim_steps(100_000_000)
  expect not recorded_outage(each(1, 9, 10, 11, 152, 202, 203, 220)).is_empty()
}
