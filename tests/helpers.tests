import probefinder { Batch, ProbeId, Serial, Survey, Temperature }
import probefinder/simulator { Event, Probe, Silo }

// Neighboring probes get very different temperatures.
pub fn probe(id: ProbeId) -> Probe {
  Probe { serial: Serial(id).bits, temperature: Temperature { hundredths: i16.wrap(id *% 40_503) } }
}

pub fn silo_of(ids: [ProbeId]) -> Silo { Silo(ids.map(id => probe(id))) }

pub fn ids_up_to(last: ProbeId) -> List<ProbeId> { List.filled_by(Int(last), at => u64(at + 1)) }

pub fn batch_ids(batch: Batch, numbers: [u64]) -> List<ProbeId> {
  numbers.map(number => batch_id(batch, number))
}

pub fn batch_id(batch: Batch, number: u64) -> ProbeId { u64(batch) * 4_294_967_296 + number }

pub fn serials(ids: [ProbeId]) -> List<Serial> { ids.map(id => Serial(id)) }

pub fn ids_in(survey: Survey) -> List<ProbeId> { survey.probes.map(serial => serial.id()) }

pub fn survey_of(ids: [ProbeId], lost_contact: Bool = false) -> Survey {
  Survey { probes: ids.map(id => Serial(id)), lost_contact }
}

// A few ids that share long prefixes, so that generated mishaps often strike neighbors in the tree.
pub table Spot | id: ProbeId {
  a            | 0x0000_0000_0000
  b            | 0x0000_0000_0001
  c            | 0x0000_0000_0002
  d            | 0x0000_0100_0000
  e            | 0x0000_0100_0001
  f            | 0x8000_0000_0000
  g            | 0xffff_ffff_fffe
  h            | 0xffff_ffff_ffff
}

// The spots' three batches, and empty ones that part from them early or late, by a 0 or by a 1.
pub const batches_near_spots: List<Batch> = [0, 1, 0x4000, 0x8000, 0x8001, 0xc000, 0xfffe, 0xffff]

pub type Tick = Int where 0 <= it < 1700
pub type Trouble = unplug(Spot) | plug(Spot) | short(u8)
pub data Mishap { tick: Tick, trouble: Trouble }

pub fn Mishap.event(self) -> Event {
  match @trouble {
    :unplug(spot) => :unplug(probe(spot.id).serial)
    :plug(spot) => :plug(probe(spot.id))
    :short(ticks) => :short(ticks)
  }
}
