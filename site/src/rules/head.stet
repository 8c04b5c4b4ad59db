// A seed head as a keyboard: its seeds merged into keys, and the gaps between those.
import ./angle { Angle, early_pitches_differ, pitches_repeat }

// Beyond this, a seed is too small to aim at.
pub const max_seeds = 400

pub type SeedCount = Int where 1 <= it <= max_seeds

type Seed = Int where 0 <= it < max_seeds

// A key is all the seeds that have one pitch. They lie on a spoke, from the first out to the last.
pub data Key { pitch: Int, first_seed: Int, last_seed: Int }

// The head is turned so that its `home` seed points straight up, and sounds middle C.
pub type Head {
  pub readonly angle: Angle,
  pub readonly seed_count: SeedCount,
  pub readonly home: Seed,
  pub readonly keys: List<Key>,
}
  // The keys start at home and rise strictly, so no two have the same pitch.
  claim @keys.size > 0 and @keys[0].pitch == 0 and @keys[0].first_seed == @home
  claim every high in 0..@keys.size {
    every low in 0..high { @keys[low].pitch < @keys[high].pitch }
  }
  // Every seed is on a key of its own pitch, and there's no key without a seed.
  claim every seed in 0..@seed_count {
    any key in @keys { holds(key, @angle, @home, seed) }
  }
  claim every key in @keys {
    holds(key, @angle, @home, key.first_seed)
      and holds(key, @angle, @home, key.last_seed)
      and 0 <= key.first_seed
      and key.last_seed < @seed_count
  }
  // Each seed begins a key of its own, until every part of the turn has one.
  claim @keys.size == min(@seed_count, @angle.parts)
  claim every key in @keys { key.first_seed < @keys.size }
  claim every seed in 0..@keys.size {
    any key in @keys { key.first_seed == seed }
  }

spec fn holds(key: Key, angle: Angle, home: Int, seed: Int) -> Bool {
  key.pitch == above(angle.parts_from_first(seed), angle.parts_from_first(home), angle.parts)
    and key.first_seed <= seed <= key.last_seed
}

// How far up it is from `base` to `pitch`, going past the octave if need be.
fn above(pitch: Int, base: Int, parts: Int) -> Int {
  if pitch >= base { pitch - base } else { pitch - base + parts }
}

// A seed's direction from home in parts of a turn, which is also its pitch above C in parts of an
// octave.
pub fn Head.pitch(self, seed: Int) -> Int {
  claim 0 <= result < @angle.parts

  above(@angle.parts_from_first(seed), @angle.parts_from_first(@home), @angle.parts)
}

// Home is straight up, and each seed is one angle further round than the last.
pub proof fn pitches_go_round_from_home(head: Head, seed: Int) {
  require 0 <= seed < max_seeds
  claim head.pitch(head.home) == 0
  claim ((seed - head.home) * head.angle.share - head.pitch(seed)) % head.angle.parts == 0
}

// The same direction as a share of a turn, for drawing and for sound.
pub fn Head.turns_to(self, seed: Int) -> F64 { F64(@pitch(seed)) / F64(@angle.parts) }

pub fn Head.new(angle: Angle, seed_count: SeedCount) -> Head {
  claim result.angle == angle and result.seed_count == seed_count and result.home == 0

  first = Key { pitch: 0, first_seed: 0, last_seed: 0 }
  var head = Head { angle, seed_count: 1, home: 0, keys: [first] }
  while head.seed_count < seed_count { head.add_seed() }
  head
}

pub fn Head.add_seed(edit self) {
  require @seed_count < max_seeds
  claim @angle == old @angle and @seed_count == old @seed_count + 1 and @home == old @home

  seed = @seed_count
  pitch = @pitch(seed)
  at = @keys.find_where(key => key.pitch >= pitch) else @keys.size
  if at < @keys.size and @keys[at].pitch == pitch {
    prove seed >= @angle.parts by {
      if seed < @angle.parts { early_pitches_differ(@angle, @keys[at].first_seed, seed) }
    }

    @keys[at].last_seed = seed
  } else {
    prove seed < @angle.parts by { pitches_repeat(@angle, seed) }
    @keys.insert(at, Key { pitch, first_seed: seed, last_seed: seed })
  }

  @seed_count += 1
}

// The same head, turned to another home.
pub fn Head.turned_to(self, home: Int) -> Head {
  require 0 <= home < @keys.size
  claim result.angle == @angle and result.seed_count == @seed_count and result.home == home

  // The gaps are the same, in the same order, starting from the new home.
  claim any start, key in @keys {
    key.first_seed == home and is_rotated(result.gaps(), @gaps(), start)
  }

  start = @keys.find_where(key => key.first_seed == home) else panic("each early seed has a key")
  keys = List.filled_by(@keys.size, i => {
    key = @keys[wrapped(start + i, @keys.size)]
    Key { ..key, pitch: above(key.pitch, @keys[start].pitch, @angle.parts) }
  })

  // Every key has moved to a new place, and none is lost.
  prove every i, key in @keys {
    moved = keys[if i >= start { i - start } else { i - start + keys.size }]
    moved.pitch == above(key.pitch, @keys[start].pitch, @angle.parts)
      and moved.first_seed == key.first_seed
      and moved.last_seed == key.last_seed
  }

  Head { angle: @angle, seed_count: @seed_count, home, keys }
}

pub spec fn is_rotated(turned: [Int], gaps: [Int], start: Int) -> Bool {
  turned.size == gaps.size and 0 <= start < gaps.size and every i in 0..gaps.size {
    turned[i] == gaps[if start + i < gaps.size { start + i } else { start + i - gaps.size }]
  }
}

fn wrapped(index: Int, size: Int) -> Int {
  if index < size { index } else { index - size }
}

pub fn Head.key_of(self, seed: Int) -> Key? {
  pitch = @pitch(seed)
  @keys.first_where(key => key.pitch == pitch)
}

// These two give the next key round the head from a pitch.
pub fn Head.key_above(self, pitch: Int) -> Key {
  @keys.first_where(key => key.pitch > pitch) else @keys[0]
}

pub fn Head.key_below(self, pitch: Int) -> Key {
  @keys.last_where(key => key.pitch < pitch) else @keys[@keys.size - 1]
}

pub fn Head.has_merged_seeds(self) -> Bool { @keys.size < @seed_count }

// The gap from each key up to the next, in parts of an octave. The last one ends on home, an
// octave up.
pub fn Head.gaps(self) -> List<Int> {
  claim result.size == @keys.size
  claim every i in 1..result.size { result[i - 1] == @keys[i].pitch - @keys[i - 1].pitch }
  claim result[result.size - 1] == @angle.parts - @keys[result.size - 1].pitch
  claim every gap in result { gap > 0 }
  claim result.sum() == @angle.parts

  var gaps = List<Int>()
  for i in 0..@keys.size {
    invariant gaps.sum() == @pitch_at(i)

    gaps.push(@gap_above(i))
  }

  gaps
}

fn Head.gap_above(self, index: Int) -> Int { @pitch_at(index + 1) - @pitch_at(index) }

fn Head.pitch_at(self, index: Int) -> Int {
  if index == @keys.size { @angle.parts } else { @keys[index].pitch }
}

// An angle, a seed count and a home settle the gaps, however the head was grown.
pub proof fn same_seeds_same_gaps(a: Head, b: Head) {
  require a.angle == b.angle and a.seed_count == b.seed_count and a.home == b.home
  claim a.gaps() == b.gaps()

  same_members_sorted(a.keys.map(key => key.pitch), b.keys.map(key => key.pitch), (x, y) => x < y)
}

// Whichever seed is home, the gaps come in the same sizes.
pub proof fn same_seeds_same_sizes(a: Head, b: Head) {
  require a.angle == b.angle and a.seed_count == b.seed_count
  claim every gap in a.gaps() { b.gaps().has(gap) }

  same_seeds_same_gaps(a, b.turned_to(a.home))
}

// Once every part of the turn has a seed, every gap is one part.
pub proof fn full_head_is_even(head: Head) {
  claim if head.seed_count >= head.angle.parts {
    every gap in head.gaps() { gap == 1 }
  }
}
