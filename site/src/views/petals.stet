// The scale as petals, with its steps around the rim of the head.
import math { tau }
import ../rules/corolla { petal_width, tip_radius }
import ../rules/disc
import ../rules/scale { Scale }
import ../state/playing

const bract_count = 34

// A leaf that points up from under the rim of the head. Its width is in turns.
fn leaf_path(width: F64, tip: F64) -> Text {
  base = disc.radius - 12.0
  half = width * tau * disc.radius / 2.0
  (belly, shoulder) = (base + 0.3 * (tip - base), base + 0.72 * (tip - base))
  "M {-0.6 * half} {-base} C {-1.4 * half} {-belly} {-0.8 * half} {-shoulder} 0 {-tip}"
    + " C {0.8 * half} {-shoulder} {1.4 * half} {-belly} {0.6 * half} {-base} Z"
}

// The green leaves behind the petals are only decoration.
pub view Bracts() {
  for i in 0..bract_count {
    <path
      class="bract"
      d={leaf_path(0.045, 402.0 - F64(i))}
      transform="rotate({F64(i * 13) * 360.0 / F64(bract_count)})"
    />
  }
}

pub view Petals(scale: Scale) {
  live outline = leaf_path(petal_width(scale), tip_radius)
  live crease = leaf_path(petal_width(scale) / 3.0, tip_radius - 14.0)

  <defs>
    <linearGradient id="petal-color" x1="0" y1="1" x2="0" y2="0">
      <stop offset="0" stop-color="#b9560a"/>
      <stop offset="0.4" stop-color="#f7b11b"/>
      <stop offset="1" stop-color="#ffdb52"/>
    </linearGradient>
  </defs>
  for seed in 0..scale.size() {
    <g
      class="petal"
      class.lit={playing.is_lit(seed)}
      transform="rotate({360.0 * scale.head.turns_to(seed)})"
    >
      <path class="blade" d={@outline} fill="url(#petal-color)"/>
      <path class="crease" d={@crease}/>
      <path class="glow" d={@outline}/>
    </g>
  }
}

// Each step is one dash of a circle whose length is counted in parts of an octave.
pub view StepRing(scale: Scale) {
  live angle = scale.head.angle

  for i, gap in scale.head.gaps() key i {
    <circle
      class="arc step-{scale.step_of(gap).name}"
      r={disc.radius}
      pathLength={@angle.parts}
      stroke-dasharray="{gap} {@angle.parts}"
      transform="rotate({360.0 * scale.head.turns_to(scale.head.keys[i].first_seed) - 90.0})"
    />
  }
  for seed in 0..scale.size() {
    <circle
      class="stud"
      cy={-disc.radius}
      r={min(7.0, 300.0 / F64(scale.size()))}
      transform="rotate({360.0 * scale.head.turns_to(seed)})"
    />
  }
}
