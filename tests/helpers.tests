import probefinder { Batch, ProbeId, Serial, Survey, Temperature }
import probefinder/simulator { Event, Probe, Silo }

// Probe N is at 15 °C plus N hundredths, as in the tickets' cases.
pub fn temperature_of(id: ProbeId) -> Temperature {
  Temperature { hundredths: i16.wrap(1500 + id) }
}

// Use this unless a test depends on the temperature's bits, and then say which with `hundredths`.
pub fn probe(id: ProbeId, hundredths: i16? = none) -> Probe {
  temperature = Temperature { hundredths: hundredths else temperature_of(id).hundredths }
  Probe { serial: Serial(id).bits, temperature }
}

pub fn silo_of(ids: [ProbeId]) -> Silo { Silo(ids.map(id => probe(id))) }

// Unplugs these probes once the wire has been used for `tick` more ticks, and plugs them back in
// `ticks` later. With all of the silo's ids, that's an outage of the whole cable.
pub fn drop_out(edit silo: Silo, ids: [ProbeId], tick: Size, ticks: Size = 1) {
  for id in ids {
    silo.schedule(tick, :unplug(Serial(id).bits))
    silo.schedule(tick + ticks, :plug(probe(id)))
  }
}

pub fn ids_up_to(last: ProbeId) -> List<ProbeId> { List.filled_by(Int(last), at => u64(at + 1)) }

// In rising order, without repeats.
pub fn distinct(ids: [ProbeId]) -> List<ProbeId> { Set.of(ids).keys().sorted() }

pub fn batch_ids(batch: Batch, numbers: [u64]) -> List<ProbeId> {
  numbers.map(number => batch_id(batch, number))
}

pub fn batch_id(batch: Batch, number: u64) -> ProbeId { u64(batch) * 4_294_967_296 + number }

pub fn serials(ids: [ProbeId]) -> List<Serial> { ids.map(id => Serial(id)) }

pub fn ids_in(survey: Survey) -> List<ProbeId> { survey.probes.map(serial => serial.id()) }

pub fn survey_of(ids: [ProbeId], lost_contact: Bool = false) -> Survey {
  Survey { probes: ids.map(id => Serial(id)), lost_contact }
}

// A few ids that share long prefixes, so that generated mishaps often strike neighbors in the tree.
// Their temperatures aren't those of `temperature_of`, so a spot that's plugged in beside a probe
// with its id garbles that one's readings.
pub table Spot | id: ProbeId      | hundredths: i16 {
  a            | 0x0000_0000_0000 | 0
  b            | 0x0000_0000_0001 | -25_033
  c            | 0x0000_0000_0002 | 15_470
  d            | 0x0000_0100_0000 | 0
  e            | 0x0000_0100_0001 | -25_033
  f            | 0x8000_0000_0000 | 0
  g            | 0xffff_ffff_fffe | -15_470
  h            | 0xffff_ffff_ffff | 25_033
}

pub fn ids_of(spots: [Spot]) -> List<ProbeId> { spots.map(spot => spot.id) }

// The spots' three batches, and empty ones that part from them early or late, by a 0 or by a 1.
pub const batches_near_spots: List<Batch> = [0, 1, 0x4000, 0x8000, 0x8001, 0xc000, 0xfffe, 0xffff]

pub type Tick = Int where 0 <= it < 1700
pub type Trouble = unplug(Spot) | plug(Spot) | short(u8)
pub data Mishap { tick: Tick, trouble: Trouble }

pub fn Mishap.event(self) -> Event {
  match @trouble {
    :unplug(spot) => :unplug(probe(spot.id).serial)
    :plug(spot) => :plug(probe(spot.id, spot.hundredths))
    :short(ticks) => :short(ticks)
  }
}
