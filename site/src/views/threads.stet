// Strings the seeds together along their spirals, to show where to strum.
import ../state/autoplay
import ../state/tuning

fn points_of(seeds: [Int]) -> Text {
  places = seeds.map(seed => tuning.disc.places[seed])
  places.map(place => "{place.x.round()},{place.y.round()}").join(" ")
}

pub view Threads() {
  live shown = if autoplay.family is none { tuning.families.first() } else { autoplay.family }

  // Among spokes, a thread would look like part of a key.
  if @shown is some(family) and family.is_plain() and not tuning.head.has_merged_seeds() {
    for number in 0..family.arm_count {
      <polyline
        class="thread"
        points={points_of(family.arm(number))}
        stroke-width={0.6 * tuning.disc.spacing}
      />
    }
  }
  if autoplay.family is some(family) {
    <polyline
      class="strummed"
      points={points_of(family.arm(autoplay.arm))}
      stroke-width={1.9 * tuning.disc.spacing}
    />
  }
}
