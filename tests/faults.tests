// Searches on a wire that goes wrong partway.

import probefinder { Presence, ProbeId, Serial, Survey, Wire, find_probes }
import random
import ./bus_time { ticks_per_pass }
import ./helpers {
  Mishap, Spot, batch_id, batch_ids, batches_near_spots, drop_out, ids_in, ids_of, probe, silo_of,
  survey_of,
}

// Expects each steady probe once, each of the others at most once, and nothing else.
fn expect_survivors(survey: Survey, steady: [ProbeId], others: [ProbeId]) {
  found = ids_in(survey)
  expect steady.all(id => found.has(id))
  expect found.all(id => steady.has(id) or others.has(id))
  expect Set.of(found).size == found.size and found.is_sorted()
}

test "whichever probes drop out, at whatever tick, the rest are found" {
  var steady = List<ProbeId>(), leaving = List<ProbeId>()
  for spot in [Spot.a, :b, :d, :h] {
    if each(false, true) { leaving.push(spot.id) } else { steady.push(spot.id) }
  }

  for tick in 0..=4 * ticks_per_pass {
    with Wire = silo_of(steady + leaving) {
      for id in leaving { Wire.schedule(tick, :unplug(Serial(id).bits)) }
      survey = find_probes(max_passes: 4)
      expect_survivors(survey, steady, leaving)
      expect survey.refused.is_empty()
    }
  }
}

test "a probe is reported only if it lasts until its sign-off, and then it stays reported" {
  for tick in 0..=ticks_per_pass {
    with Wire = silo_of([1, 2]) {
      Wire.schedule(tick, :unplug(Serial(1).bits))
      expected: List<ProbeId> = if tick < ticks_per_pass { [2] } else { [1, 2] }
      expect ids_in(find_probes()) == expected
    }
  }
}

test "a probe that leaves and comes back isn't reported twice" {
  flapping: ProbeId = each(0, 1, 2)
  for tick in 0..=3 * ticks_per_pass {
    var silo = silo_of([0, 1, 2])
    drop_out(edit silo, [flapping], tick)
    with Wire = take silo {
      steady: List<ProbeId> = [0, 1, 2]
      expect_survivors(find_probes(), steady.filter(id => id != flapping), [flapping])
    }
  }
}

// The rule is only that such a probe may be reported or not.
test "of the probes that are plugged in after the first pass, those still ahead are found" {
  with Wire = silo_of([2, 4, 6]) {
    for id in [1, 3, 5, 7] { Wire.schedule(ticks_per_pass, :plug(probe(u64(id)))) }
    expect find_probes() == survey_of([2, 4, 5, 6, 7])
    expect (Wire.resets, Wire.slots) == (5, 1010)
  }
}

test "probes that come and go at random cost no steady one, and no extra pass" (seed: u64) {
  var rng = random.new(seed), steady = List<ProbeId>(), others = List<ProbeId>()
  for id in 0..40 {
    if rng.chance(0.3) { steady.push(u64(id)) } else { others.push(u64(id)) }
  }

  with Wire = silo_of(steady + others) {
    for id in others {
      tick = rng.below(30 * ticks_per_pass)
      Wire.schedule(tick, :unplug(Serial(id).bits))
      if rng.chance(0.5) {
        Wire.schedule(tick + rng.below(5 * ticks_per_pass), :plug(probe(id)))
      }
    }

    expect_survivors(find_probes(max_passes: 40), steady, others)
  }
}

test "a short of max_retries ticks doesn't fail a search, hide a probe or invent one" {
  ticks = each(1, 2, 3, 20, 60, 190, 1000)
  for tick in 0..=2 * ticks_per_pass {
    with Wire = silo_of([1, Spot.h.id]) {
      Wire.schedule(tick, :short(ticks))
      survey = find_probes(max_retries: ticks)
      expect survey.probes == [Serial(1), Serial(Spot.h.id)] and survey.refused.is_empty()
    }
  }
}

test "a dropout invents no probe, even if a short looks like its sign-off" {
  id: ProbeId = each(0, 1, Spot.g.id, Spot.h.id)
  for tick in 0..ticks_per_pass {
    with Wire = silo_of([id]) {
      Wire.schedule(tick, :unplug(Serial(id).bits))
      Wire.schedule(ticks_per_pass - 1, :short(1))
      survey = find_probes()
      expect_survivors(survey, [], [id])
      expect survey.refused.is_empty()
    }
  }
}

test "a lasting short fails the search once its retries are used up" {
  for tick in 0..2 * ticks_per_pass - 1 {
    with Wire = silo_of([1, 2]) {
      Wire.schedule(tick, :short(1_000_000))
      expect find_probes(max_retries: 5) fails :shorted
      expect Wire.ticks() <= tick + ticks_per_pass + 5
    }
  }
}

test "no mix of mishaps hides a steady probe" (mishaps: List<Mishap>) {
  expect_steady_spots_found(mishaps)
}

// Generated mishaps seldom fail a search, so these make sure of that case.
test "shorts that fail a search add up to more than max_retries ticks" {
  expect_steady_spots_found(List.filled_by(4, at => Mishap {
    tick: 255 * at,
    trouble: :short(255),
  }))
}

fn expect_steady_spots_found(mishaps: [Mishap]) {
  unplugged = Spot.all.filter(spot => is_unplugged(spot, mishaps))
  steady = Spot.all.filter(spot => not is_unplugged(spot, mishaps))

  with Wire = silo_of(ids_of(Spot.all)) {
    for mishap in mishaps { Wire.schedule(mishap.tick, mishap.event()) }
    survey = find_probes() catch :shorted | :noisy {
      expect mishaps.sum(mishap => if mishap.trouble is :short(ticks) { Int(ticks) } else { 0 })
        > 1000
      return
    }

    expect_survivors(survey, ids_of(steady), ids_of(unplugged))
  }
}

test "no mix of mishaps hides a steady probe of a batch, or adds another's" (
  mishaps: List<Mishap>,
) {
  for batch in batches_near_spots {
    members = Spot.all.filter(spot => Serial(spot.id).batch() == batch)
    steady = members.filter(spot => not is_unplugged(spot, mishaps))
    with Wire = silo_of(ids_of(Spot.all)) {
      for mishap in mishaps {
        Wire.schedule(mishap.tick % (5 * ticks_per_pass), mishap.event())
      }

      survey = find_probes(max_retries: 5 * ticks_per_pass + 255, batch: batch)
      expect_survivors(survey, ids_of(steady), ids_of(members))
      expect survey.refused.all(bits => bits >> 48 == batch)
    }
  }
}

test "a short of max_retries ticks doesn't hide a probe of a batch, or invent one" {
  ticks = each(1, 2, 3, 20, 190)
  ids = each<List<ProbeId>>([], batch_ids(2, [1, 2]))
  for tick in 0..=2 * ticks_per_pass {
    with Wire = silo_of(ids + [batch_id(1, 1), batch_id(3, 1)]) {
      Wire.schedule(tick, :short(ticks))
      survey = find_probes(max_retries: ticks, batch: 2)
      expect ids_in(survey) == ids and survey.refused.is_empty()
    }
  }
}

fn is_unplugged(spot: Spot, mishaps: [Mishap]) -> Bool {
  mishaps.any(mishap => mishap.trouble == :unplug(spot))
}

// A device that answers every reset, and then breaks the protocol.
type Habit = says_nothing | holds_low | forks_everywhere
type Broken { habit: Habit, slots: Int = 0 }

Broken is Wire {
  fn reset(edit self) -> Presence {
    @slots = 0
    :present
  }

  fn slot(edit self, level: Bool) -> Bool {
    at = @slots - 8
    @slots += 1
    match @habit {
      :says_nothing => level
      :holds_low => false
      :forks_everywhere => level and (at < 0 or at % 3 == 2 or at == 3 * 64)
    }
  }
}

test "a device that only answers resets isn't a probe" with Wire = Broken { habit: :says_nothing } {
  expect find_probes(max_passes: 1) == Survey { lost_contact: true }
}

test "a broken device can't keep a search going" {
  with Wire = Broken { habit: each(Habit.holds_low, :forks_everywhere) } {
    expect find_probes(max_passes: 50) fails :too_many_passes(50)
  }
}

test "a search gives up after 100,000 passes, unless its caller says otherwise" {
  with Wire = Broken { habit: :holds_low } {
    expect find_probes(max_retries: 100_000) fails :too_many_passes(100_000)
  }
}
