// Typing the size of a step, and finding the angle that gives it.
import ./angle { Angle }
import ./find_angle
import ./head { Head, SeedCount, max_seeds }
import ./scale { Scale, Step, nearest_count, two_step_counts }
import ./shape { gaps_are_alike, has_same_shape }

pub type Cents = Decimal(3)

// In a Cents' units, which are thousandths.
const octave = 1_200_000

pub type Refusal = unreadable | fixed | out_of_range(low: Cents, high: Cents) | near_a_limit

pub fn Refusal.advice(self, step: Step) -> Text {
  match self {
    :unreadable => "Type a number of cents above zero, with up to three decimals, such as 193.2."
    :fixed => "This scale has two steps only at this exact angle, so their sizes can't change."
    :out_of_range(low, high) => "To keep this scale, the {step.name} step has to be "
      + "over {plain(low)} and under {plain(high)}."
    :near_a_limit => "That's so near this step's limit that the nearest angle would lose the scale."
  }
}

fn plain(size: Cents) -> Text { "{size.text().without_trailing_zeros()}¢" }

// Reads a size such as "193.2" or "90¢".
pub fn parse(text: Str) -> Cents {
  number = (text.trim().strip_suffix("¢") else text).trim()
  size = Cents.read(number) else fail Refusal.unreadable
  if size.units <= 0 { fail Refusal.unreadable }
  size
}

// The same scale, at the angle where this step has this size.
pub fn resized(scale: Scale, step: Step, size: Cents) -> Scale {
  claim if succeeds { has_same_shape(result, scale) }

  // No angle that keeps the scale gives the step more nearly that size.
  claim if succeeds {
    every other: Scale {
      not has_same_shape(other, scale) or is_size_as_near(result, other, step, size)
    }
  }

  stride = stride_of(scale, step)
  angle = stride.angle_for(size) else fail why_not(scale, step, size)
  same_scale_at(scale, angle) else fail why_not(scale, step, size)
}

// The player is never left with another scale than the one that they were tuning.
pub proof fn resized_scale_stays_in_use(
  scale: Scale,
  step: Step,
  size: Cents,
  seed_count: SeedCount,
) {
  require scale.size() <= seed_count
  claim if resized(scale, step, size) returns tuned {
    offered = two_step_counts(tuned.head.angle, max_seeds)
    nearest_count(offered, seed_count, tuned.head.seed_count) == scale.head.seed_count
  }
}

pub spec fn is_size_as_near(a: Scale, b: Scale, step: Step, size: Cents) -> Bool {
  miss(a, step, size) * b.head.angle.parts <= miss(b, step, size) * a.head.angle.parts
}

// How far the step is from the size, in thousandths of a cent, times the angle's parts.
spec fn miss(scale: Scale, step: Step, size: Cents) -> Int {
  gap = match step {
    :large => scale.large
    :small => scale.small
  }

  (gap * 1200 * 1000 - size.units * scale.head.angle.parts).abs()
}

// A step is so many angles, less so many whole turns. Either may be negative.
data Stride { angles: Int, turns: Int }

spec fn gap_at(stride: Stride, angle: Angle) -> Int {
  stride.angles * angle.share - stride.turns * angle.parts
}

fn stride_of(scale: Scale, step: Step) -> Stride {
  // It's the same at every angle that keeps the scale.
  claim every other: Scale {
    not has_same_shape(other, scale) or gap_of(other, step) == gap_at(result, other.head.angle)
  }

  (angle, gap) = (scale.head.angle, gap_of(scale, step))
  place = scale.head.gaps().find(gap) else panic("a scale has both of its steps")
  angles = seeds_spanned(scale, place)
  stride = Stride { angles, turns: (angles * angle.share - gap) / angle.parts }
  prove every other: Scale {
    not has_same_shape(other, scale) or gap_of(other, step) == gap_at(stride, other.head.angle)
  } by {
    if has_same_shape(other, scale) { gaps_are_alike(scale, other, place, angles, stride.turns) }
  }

  stride
}

fn Stride.angle_for(self, size: Cents) -> Angle? {
  claim if result is some(angle) {
    every other: Angle {
      (gap_at(self, angle) * octave - size.units * angle.parts).abs() * other.parts
        <= (gap_at(self, other) * octave - size.units * other.parts).abs() * angle.parts
    }
  }

  if not (0 < size.units < octave) { return none }
  top = if @angles > 0 { @turns * octave + size.units } else { -@turns * octave - size.units }
  bottom = @angles.abs() * octave
  if 0 <= top < bottom { find_angle.nearest(top, bottom) } else { none }
}

fn gap_of(scale: Scale, step: Step) -> Int {
  if step == :large { scale.large } else { scale.small }
}

// How many seeds further out the next note is, which is negative if it's further in.
fn seeds_spanned(scale: Scale, place: Int) -> Int {
  scale.note(place + 1).seed - scale.note(place).seed
}

fn same_scale_at(scale: Scale, angle: Angle) -> Scale? {
  claim if result is some(found) { found.head.angle == angle and has_same_shape(found, scale) }

  head = Head(angle, scale.head.seed_count)
  if head.has_merged_seeds() { return none }
  turned = try Scale.of(head.turned_to(scale.head.home))
  if is_same_scale(turned, scale) { turned } else { none }
}

// They have the same seeds and the same steps, in the same order up from home.
fn is_same_scale(a: Scale, b: Scale) -> Bool {
  a.head.keys.map(key => key.first_seed) == b.head.keys.map(key => key.first_seed)
    and a.head.gaps().map(gap => a.step_of(gap)) == b.head.gaps().map(gap => b.step_of(gap))
}

fn why_not(scale: Scale, step: Step, size: Cents) -> Refusal {
  // Steps that span different numbers of seeds grow at different rates as the angle turns.
  if Set.of(List.filled_by(scale.size(), place => seeds_spanned(scale, place))).size > 2 {
    return :fixed
  }

  // At one limit the steps are equal, and at the other the small one is nothing. Both are rounded
  // inward, so that no size between them is out of range.
  (low, high) = match step {
    :large => (octave.ceil_div(scale.size()), octave / scale.step_counts().0)
    :small => (0, octave / scale.size())
  }

  if low < size.units < high { return :near_a_limit }
  :out_of_range(Cents.units(low), Cents.units(high))
}
