// What two scales have in common if one is the other at a new angle. Only proofs use this file.
import ./angle { Angle }
import ./head { Head, max_seeds }
import ./scale { Scale }

// They have as many notes and the same home, and then the same seeds and steps in the same order.
pub spec fn has_same_shape(a: Scale, b: Scale) -> Bool {
  a.size() == b.size() and a.head.home == b.head.home and every i in 0..a.size() {
    a.head.keys[i].first_seed == b.head.keys[i].first_seed
      and (a.head.gaps()[i] == a.large) == (b.head.gaps()[i] == b.large)
  }
}

pub spec fn next_place(scale: Scale, place: Int) -> Int {
  if place + 1 == scale.size() { 0 } else { place + 1 }
}

// A gap is so many angles less so many turns, and those numbers are the same in both scales.
pub proof fn gaps_are_alike(scale: Scale, other: Scale, place: Int, angles: Int, turns: Int) {
  require has_same_shape(other, scale) and 0 <= place < scale.size()
  require angles == seed_at(scale, next_place(scale, place)) - seed_at(scale, place)
  require turns
    == (angles * scale.head.angle.share - scale.head.gaps()[place]) / scale.head.angle.parts
  claim other.head.gaps()[place] == angles * other.head.angle.share - turns * other.head.angle.parts

  gap_by_laps(scale, place)
  gap_by_laps(other, place)

  // Both ends of the gap have the same seed, which has passed home as often in either scale.
  same_laps(other, scale, seed_at(scale, place))
  same_laps(other, scale, seed_at(scale, next_place(scale, place)))
  prove seed_at(other, place) == seed_at(scale, place)
  prove seed_at(other, next_place(other, place)) == seed_at(scale, next_place(scale, place))
  prove laps_across(other, place) == laps_across(scale, place)
}

pub spec fn seed_at(scale: Scale, place: Int) -> Int { scale.head.keys[place].first_seed }

// How often the seeds pass home on their way out to this one.
spec fn laps(head: Head, seed: Int) -> Int {
  require 0 <= seed < max_seeds

  if seed == 0 { return 0 }
  laps(head, seed - 1) + if head.pitch(seed) < head.pitch(seed - 1) { 1 } else { 0 }
}

// The last gap ends on home, an octave up.
spec fn laps_across(scale: Scale, place: Int) -> Int {
  next = next_place(scale, place)
  octaves = if next == 0 { 1 } else { 0 }
  laps(scale.head, seed_at(scale, next)) - laps(scale.head, seed_at(scale, place)) - octaves
}

proof fn gap_by_laps(scale: Scale, place: Int) {
  require 0 <= place < scale.size()

  spec angles = seed_at(scale, next_place(scale, place)) - seed_at(scale, place)
  claim scale.head.gaps()[place]
    == angles * scale.head.angle.share - laps_across(scale, place) * scale.head.angle.parts

  next = next_place(scale, place)
  pitch_by_laps(scale.head, seed_at(scale, place))
  pitch_by_laps(scale.head, seed_at(scale, next))
  prove scale.head.keys[place].pitch == scale.head.pitch(seed_at(scale, place))
  prove scale.head.keys[next].pitch == scale.head.pitch(seed_at(scale, next))
  prove scale.head.gaps()[place]
    == scale.head.keys[next].pitch
      - scale.head.keys[place].pitch
      + if next == 0 { scale.head.angle.parts } else { 0 }
}

proof fn pitch_by_laps(head: Head, seed: Int) {
  require 0 <= seed < max_seeds
  claim head.pitch(seed) - head.pitch(0)
    == seed * head.angle.share - laps(head, seed) * head.angle.parts

  if seed > 0 {
    pitch_by_laps(head, seed - 1)
    next_pitch(head.angle, seed - 1)
  }
}

proof fn next_pitch(angle: Angle, seed: Int) {
  require 0 <= seed < max_seeds

  spec rise = angle.parts_from_first(seed + 1) - angle.parts_from_first(seed)
  claim rise == angle.share or rise == angle.share - angle.parts
}

// The seeds' order alone says when they pass home.
proof fn same_laps(a: Scale, b: Scale, seed: Int) {
  require has_same_shape(a, b) and 0 <= seed < a.size()
  claim laps(a.head, seed) == laps(b.head, seed)

  if seed > 0 {
    same_laps(a, b, seed - 1)
    same_order(a, b, seed, seed - 1)
  }
}

proof fn same_order(a: Scale, b: Scale, one: Int, other: Int) {
  require has_same_shape(a, b) and 0 <= one < a.size() and 0 <= other < a.size()
  claim (a.head.pitch(one) < a.head.pitch(other)) == (b.head.pitch(one) < b.head.pitch(other))

  i = a.head.keys.find_where(key => key.first_seed == one) else return
  j = a.head.keys.find_where(key => key.first_seed == other) else return
  prove a.head.pitch(one) == a.head.keys[i].pitch and a.head.pitch(other) == a.head.keys[j].pitch
  prove b.head.pitch(one) == b.head.keys[i].pitch and b.head.pitch(other) == b.head.keys[j].pitch
}
