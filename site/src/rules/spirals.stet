// The spirals that the eye picks out in a head. Along one, each seed is a fixed number of seeds
// after the last, and that number is also how many such spirals there are.
import math { tau }
import ./head { Head }
import ./point { turns_between }

// Pitch rises clockwise, so a spiral that winds out clockwise rises.
pub type Winding = rising | falling

// `spread` is how far apart an arm's seeds are, in units of the disc's spacing.
pub data Family { winding: Winding, arm_count: Int, seed_count: Int, spread: F64 }

// Two seeds in a row don't look like a spiral.
const shortest_arm = 3

// Returns at most one family for each winding, with the one whose seeds are closest first.
pub fn families(head: Head) -> List<Family> {
  arm_counts = List.filled_by(head.seed_count / shortest_arm, i => i + 1)
  possible = arm_counts.filter_map(arm_count => family_of(head, arm_count))
  var found = List<Family>()
  for family in possible.sorted_by(one => one.spread) {
    if not found.any(other => other.winding == family.winding) { found.push(family) }
  }

  found
}

// A straight spoke is all one key, so it doesn't count as a spiral.
fn family_of(head: Head, arm_count: Int) -> Family? {
  // Along any arm, each seed is as far round from the last as this one is from the first. Counting
  // from home would give each mode different spirals.
  if head.angle.parts_from_first(arm_count) == 0 { return none }
  turns = turns_between(0.0, head.angle.turns_from_first(arm_count))

  // The spirals change from the center outward, and are judged toward the rim.
  radius = (0.75 * F64(head.seed_count)).sqrt()
  (around, outward) = (turns * tau * radius, F64(arm_count) / (2.0 * radius))
  Family {
    winding: if turns > 0.0 { :rising } else { :falling },
    arm_count,
    seed_count: head.seed_count,
    spread: around.hypot(outward),
  }
}

// Whether an arm's seeds are close enough to look like a line. Seeds that touch are 1.5 apart.
pub fn Family.is_plain(self) -> Bool { @spread < 2.5 }

// The seeds of one spiral, from the center out. The numbers wrap round after the last arm.
pub fn Family.arm(self, number: Int) -> List<Int> {
  first = number % @arm_count
  List.filled_by((@seed_count - first).ceil_div(@arm_count), i => first + i * @arm_count)
}
