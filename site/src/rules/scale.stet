// Two-step scales, and the search for the seed counts that give one.
import ./angle { Angle, early_pitches_differ, pitches_repeat }
import ./head { Head, SeedCount, full_head_is_even, max_seeds, same_seeds_same_sizes }
import ./note { Note }

// The page can only show or play a scale that's one of these, so these claims hold for all of them.
pub type Scale { pub readonly head: Head, pub readonly small: Int, pub readonly large: Int }
  claim 0 < @small < @large
  claim @head.gaps().has(@small) and @head.gaps().has(@large)
  claim every gap in @head.gaps() { gap == @small or gap == @large }
  // No seeds have merged, so there's a note for each.
  claim @head.keys.size == @head.seed_count

spec fn has_two_sizes(gaps: [Int]) -> Bool {
  any one in gaps {
    any other in gaps {
      one != other and every gap in gaps { gap == one or gap == other }
    }
  }
}

proof fn same_sizes_agree(a: [Int], b: [Int]) {
  require every gap in a { b.has(gap) }
  require every gap in b { a.has(gap) }
  claim has_two_sizes(a) == has_two_sizes(b)
}

// Returns the small step and the large one, if those are all that there are.
fn two_sizes(gaps: [Int]) -> (Int, Int)? {
  claim (result is not none) == has_two_sizes(gaps)

  small = try gaps.min()
  large = try gaps.max()
  if small == large or gaps.any(gap => small < gap < large) { return none }
  (small, large)
}

pub fn Scale.of(take head: Head) -> Scale? {
  claim (result is not none) == has_two_sizes(head.gaps())
  claim if result is some(scale) { scale.head == head }

  (small, large) = try two_sizes(head.gaps())
  proof full_head_is_even(head)
  Scale { head, small, large }
}

pub fn Scale.size(self) -> Int { @head.keys.size }

// Whether a seed has one of the scale's pitches, even if it's further out than the scale's own.
pub fn Scale.has_pitch_of(self, seed: Int) -> Bool {
  require 0 <= seed < max_seeds
  claim result == any key in @head.keys { key.pitch == @head.pitch(seed) }

  early = seed % @head.angle.parts
  proof pitches_repeat(@head.angle, seed)
  prove every key in @head.keys { early < @size() or key.pitch != @head.pitch(early) } by {
    if early >= @size() { early_pitches_differ(@head.angle, key.first_seed, early) }
  }

  early < @size()
}

// A degree counts the scale's notes up from home, and carries on into the other octaves.
pub fn Scale.note(self, degree: Int) -> Note {
  Note { seed: @head.keys[degree.floor_mod(@size())].first_seed, octave: degree.floor_div(@size()) }
}

pub type Step = small | large

pub fn Scale.step_of(self, gap: Int) -> Step {
  if gap == @large { :large } else { :small }
}

// Returns how many steps are large, and how many are small.
pub fn Scale.step_counts(self) -> (Int, Int) {
  claim result.0 > 0 and result.1 > 0 and result.0 + result.1 == @size()
  claim result.0 * @large + result.1 * @small == @head.angle.parts

  gaps = @head.gaps()
  var larges = 0, smalls = 0
  for i, gap in gaps {
    invariant larges * @large + smalls * @small == gaps[..i].sum()
    invariant larges >= 0 and smalls >= 0 and larges + smalls == i
    invariant every j in 0..i {
      if gaps[j] == @large { larges > 0 } else { smalls > 0 }
    }

    if gap == @large { larges += 1 } else { smalls += 1 }
  }

  (larges, smalls)
}

// A head of this angle, within the limit, has its count listed just when it has two step sizes.
spec fn is_judged_rightly(head: Head, counts: [SeedCount], angle: Angle, limit: Int) -> Bool {
  head.angle != angle
    or head.seed_count > limit
    or counts.has(head.seed_count) == has_two_sizes(head.gaps())
}

// Returns every count of up to `limit` seeds whose gaps have exactly two sizes, and no other.
pub fn two_step_counts(angle: Angle, limit: SeedCount) -> List<SeedCount> {
  claim every count in result { count <= limit }
  claim every head: Head { is_judged_rightly(head, result, angle, limit) }
  claim every i in 1..result.size { result[i - 1] < result[i] }

  // The page calls a count a number of notes.
  claim every head: Head {
    if head.angle == angle and result.has(head.seed_count) { head.keys.size == head.seed_count }
  }

  var counts = List<SeedCount>()
  var growing = Head(angle, 1)
  while growing.seed_count < limit {
    invariant every count in counts { count <= growing.seed_count }

    // Every count so far is listed just if it should be.
    invariant every head: Head { is_judged_rightly(head, counts, angle, growing.seed_count) }

    growing.add_seed()
    if two_sizes(growing.gaps()) is not none { counts.push(growing.seed_count) }
    prove every head: Head { is_judged_rightly(head, counts, angle, growing.seed_count) } by {
      if head.angle == angle and head.seed_count == growing.seed_count {
        same_seeds_same_sizes(head, growing)
        same_seeds_same_sizes(growing, head)
        same_sizes_agree(head.gaps(), growing.gaps())
      }
    }
  }

  counts
}

// The size of the scale to play: the picked one, or a stand-in if that's out of reach.
pub fn nearest_count(offered: [SeedCount], seed_count: SeedCount, picked: SeedCount) -> SeedCount? {
  // Of those that the head has enough seeds for, it's the nearest, and the smaller wins a tie.
  claim if result is some(in_use) {
    every other in offered {
      other > seed_count
        or (in_use - picked).abs() < (other - picked).abs()
        or ((in_use - picked).abs() == (other - picked).abs() and in_use <= other)
    }
  }

  // The player never gets a scale that isn't there, loses one that is, or needlessly has none.
  claim if result is some(in_use) { offered.has(in_use) and in_use <= seed_count }
  claim if offered.has(picked) and picked <= seed_count { result == picked }
  claim (result is none) == every count in offered { count > seed_count }

  offered.filter(count => count <= seed_count).min_by(count => ((count - picked).abs(), count))
}
