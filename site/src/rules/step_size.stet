// Typing the size of a step, and finding the angle that gives it.
import ./angle { Angle }
import ./head { Head }
import ./scale { Scale, Step }

pub type Cents = Decimal(3)

// In a Cents' units, which are thousandths.
const octave = 1_200_000

pub type Refusal = unreadable | fixed | out_of_range(low: Cents, high: Cents) | near_a_limit

pub fn Refusal.advice(self, step: Step) -> Text {
  match self {
    :unreadable => "Type a number of cents above zero, with up to three decimals, such as 193.2."
    :fixed => "This scale has two steps only at this exact angle, so their sizes can't change."
    :out_of_range(low, high) => "To keep this scale, the {step.name} step has to be "
      + "over {plain(low)} and under {plain(high)}."
    :near_a_limit => "That's so near this step's limit that the nearest angle would lose the scale."
  }
}

fn plain(size: Cents) -> Text { "{size.text().without_trailing_zeros()}¢" }

// Reads a size such as "193.2" or "90¢".
pub fn parse(text: Str) -> Cents {
  number = (text.trim().strip_suffix("¢") else text).trim()
  size = Cents.read(number) else fail Refusal.unreadable
  if size.units <= 0 { fail Refusal.unreadable }
  size
}

// The same scale, at the angle where this step has this size.
pub fn resized(scale: Scale, step: Step, size: Cents) -> Scale {
  angle = angle_for(scale, step, size) else fail why_not(scale, step, size)
  same_scale_at(scale, angle) else fail why_not(scale, step, size)
}

// A step is so many angles, less some whole turns. This solves that for the angle.
fn angle_for(scale: Scale, step: Step, size: Cents) -> Angle? {
  if not (0 < size.units < octave) { return none }
  (angle, gap) = (scale.head.angle, gap_of(scale, step))
  place = scale.head.gaps().find(gap) else panic("a scale has both of its steps")
  angles = seeds_spanned(scale, place)
  turns = (angles * angle.share - gap) / angle.parts
  top = if angles > 0 { turns * octave + size.units } else { -turns * octave - size.units }
  bottom = angles.abs() * octave
  if 0 <= top < bottom { Angle.nearest(top, bottom) } else { none }
}

fn gap_of(scale: Scale, step: Step) -> Int {
  if step == :large { scale.large } else { scale.small }
}

// How many seeds further out the next note is, which is negative if it's further in.
fn seeds_spanned(scale: Scale, place: Int) -> Int {
  scale.note(place + 1).seed - scale.note(place).seed
}

fn same_scale_at(scale: Scale, angle: Angle) -> Scale? {
  head = Head(angle, scale.head.seed_count)
  if head.has_merged_seeds() { return none }
  turned = try Scale.of(head.turned_to(scale.head.home))
  if is_same_scale(turned, scale) { turned } else { none }
}

// They have the same seeds and the same steps, in the same order up from home.
fn is_same_scale(a: Scale, b: Scale) -> Bool {
  a.head.keys.map(key => key.first_seed) == b.head.keys.map(key => key.first_seed)
    and a.head.gaps().map(gap => a.step_of(gap)) == b.head.gaps().map(gap => b.step_of(gap))
}

fn why_not(scale: Scale, step: Step, size: Cents) -> Refusal {
  // Steps that span different numbers of seeds grow at different rates as the angle turns.
  if Set.of(List.filled_by(scale.size(), place => seeds_spanned(scale, place))).size > 2 {
    return :fixed
  }

  // At one limit the steps are equal, and at the other the small one is nothing. Both are rounded
  // inward, so that no size between them is out of range.
  (low, high) = match step {
    :large => (octave.ceil_div(scale.size()), octave / scale.step_counts().0)
    :small => (0, octave / scale.size())
  }

  if low < size.units < high { return :near_a_limit }
  :out_of_range(Cents.units(low), Cents.units(high))
}
