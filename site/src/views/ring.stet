// The dial around the flower, which also marks the directions of the piano's twelve notes.
import ../rules/dial
import ../rules/note { piano_names }
import ../rules/point { Point }
import ../state/tuning

pub view Ring() {
  live knob_turns = tuning.angle.turns_to(dial.geared_seed(tuning.seed_count))

  <g class="ring">
    <circle class="track" r={dial.radius} stroke-width={dial.width}/>
    for i, name in piano_names key i {
      at = Point.polar(F64(i) / F64(piano_names.size), dial.radius)
      <text x={at.x.round()} y={at.y.round()}>{name}</text>
    }
    <g class="knob" transform="rotate({360.0 * @knob_turns}) translate(0 {-dial.radius})">
      <rect x="-44" y="-22" width="88" height="44" rx="22"/>
      <path d="M -20 -9 l -9 9 l 9 9 M 20 -9 l 9 9 l -9 9 M -8 -8 v 16 M 0 -8 v 16 M 8 -8 v 16"/>
    </g>
  </g>
}
