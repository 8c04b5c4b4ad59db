// The seed head in the middle of the flower.
import ../rules/disc
import ../rules/head { Key }
import ../rules/point { Point }
import ../state/playing
import ../state/tuning
import ./threads { Threads }

pub view Seeds() {
  live spokes = tuning.head.keys.filter(key => key.first_seed < key.last_seed)

  <circle class="disc" r={disc.radius}/>
  <Threads/>
  for spoke in @spokes key spoke.first_seed { <Spoke spoke={spoke}/> }
  for seed, place in tuning.disc.places key seed { <Seed seed={seed} place={place}/> }
  <HomeMark/>
}

// A house on the home seed, and a ring that still shows when the seed is tiny.
view HomeMark() {
  live place = tuning.disc.places[tuning.home]
  live size = tuning.disc.seed_radius

  <g class="home" transform="translate({@place.x.round_to(1)} {@place.y.round_to(1)})">
    <circle class="casing" r={@size + 5.0}/>
    <circle r={@size + 5.0}/>
    <path d="M 0 -7 l 7 7 h -2 v 5.5 h -10 v -5.5 h -2 z" transform="scale({@size / 10.0})"/>
  </g>
}

// Seeds that share a pitch are drawn as dots on one long key.
view Spoke(spoke: Key) {
  live inner = tuning.disc.places[spoke.first_seed]
  live outer = tuning.disc.places[spoke.last_seed]
  live is_lit = playing.is_lit(spoke.first_seed)
  live is_faint = not (disc.has_bold_spokes(tuning.head) or @is_lit)

  <line
    class="spoke"
    class.faint={@is_faint}
    class.lit={@is_lit}
    x1={@inner.x}
    y1={@inner.y}
    x2={@outer.x}
    y2={@outer.y}
    stroke-width={
      if @is_faint { tuning.disc.faint_spoke_width() } else { tuning.disc.bold_spoke_width() }
    }
  />
}

view Seed(seed: Int, place: Point) {
  // Seeds ripen from green at the center to russet at the rim. This is a percentage.
  live ripeness = 100 * seed / tuning.seed_count

  <circle
    class="seed"
    class.in-scale={tuning.is_in_scale(seed)}
    class.lit={playing.is_lit(seed)}
    cx={place.x.round_to(1)}
    cy={place.y.round_to(1)}
    r={tuning.disc.seed_radius}
    stroke-width={disc.outline_width}
    fill="hsl({68 - 48 * @ripeness / 100} {58 + @ripeness / 8}% {36 + @ripeness / 16}%)"
  />
}
