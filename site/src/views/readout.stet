// Says what was just played, or how to begin.
import ../rules/note { cents }
import ../state/playing
import ../state/tuning

pub view Readout() {
  <p id="readout">
    if playing.latest is some(played) {
      above_home = cents(tuning.head.pitch(played.seed), tuning.angle).to_fixed(1)
      hertz = played.hertz(tuning.head).to_fixed(1)
      <strong>{played.nearest_piano_key(tuning.head).label()}</strong>
      <span>"Seed {played.seed + 1} · {above_home}¢ above C · {hertz} Hz"</span>
    } else {
      <strong>"Drag over the seeds to play"</strong>
      <span>"Then drag the outer ring to turn their angle."</span>
    }
  </p>
}
