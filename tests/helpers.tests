import probefinder { ProbeId, Serial, Survey }
import probefinder/simulator { Probe, Silo }

pub fn probe(id: ProbeId) -> Probe { Probe { serial: Serial(id).bits } }

pub fn silo_of(ids: [ProbeId]) -> Silo { Silo(ids.map(id => probe(id))) }

pub fn ids_in(survey: Survey) -> List<ProbeId> { survey.probes.map(serial => serial.id()) }
