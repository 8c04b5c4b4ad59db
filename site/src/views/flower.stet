// The flower, which is the instrument.
import ../rules/note { Note }
import ../rules/point { Point }
import ../state/playing
import ../state/tuning
import ./seeds { Seeds }

const size = 1000.0

fn point_of(event: PointerEvent) -> Point {
  Point { x: (event.x / event.width - 0.5) * size, y: (event.y / event.height - 0.5) * size }
}

fn press(event: PointerEvent) {
  key = tuning.disc.key_at(point_of(event)) else return
  playing.hold(:pointer(event.id), Note { seed: key.first_seed })
}

pub view Flower() {
  <svg
    class="flower"
    viewBox="{-size / 2.0} {-size / 2.0} {size} {size}"
    role="img"
    aria-label="A sunflower with {tuning.seed_count.with_noun("seed", "seeds")}"
    on.pointerdown={if event.button == 0 { press(event) }}
    on.pointermove={}
    on.pointerup={playing.let_go(:pointer(event.id))}
    on.pointercancel={playing.let_go(:pointer(event.id))}
  >
    <Seeds/>
  </svg>
}
