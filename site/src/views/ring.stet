// The dial around the flower, which also marks the directions of the piano's twelve notes.
import ../rules/dial
import ../rules/note { piano_names }
import ../rules/point { Point }
import ../state/tuning

pub view Ring() {
  // The dial is geared to how far this seed is from the first. Counted from home, the knob would
  // slip from under the hand in any mode but 1, and jump when the mode changed.
  live knob_turns = tuning.angle.turns_from_first(dial.geared_seed(tuning.seed_count))

  <g class="ring">
    <circle class="track" r={dial.radius} stroke-width={dial.width}/>
    for i, name in piano_names key i {
      at = Point.polar(F64(i) / F64(piano_names.size), dial.radius)
      <text x={at.x.round()} y={at.y.round()}>{name}</text>
    }
    <g class="knob" transform="rotate({360.0 * @knob_turns}) translate(0 {-dial.radius})">
      <rect x="-44" y="-22" width="88" height="44" rx="22"/>
      <path d="M -20 -9 l -9 9 l 9 9 M 20 -9 l 9 9 l -9 9 M -8 -8 v 16 M 0 -8 v 16 M 8 -8 v 16"/>
    </g>
  </g>
}
