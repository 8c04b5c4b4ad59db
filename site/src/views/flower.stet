// The flower, which is the instrument.
import ../rules/point { Point }
import ../state/touch
import ../state/tuning
import ./petals { Bracts, Petals, StepRing }
import ./ring { Ring }
import ./seeds { Seeds }

const size = 1000.0

fn point_of(event: PointerEvent) -> Point {
  Point { x: (event.x / event.width - 0.5) * size, y: (event.y / event.height - 0.5) * size }
}

pub view Flower() {
  <svg
    class="flower"
    viewBox="{-size / 2.0} {-size / 2.0} {size} {size}"
    role="img"
    aria-label="A sunflower with {tuning.seed_count.with_noun("seed", "seeds")}"
    on.pointerdown={if event.button == 0 { touch.press(event.id, point_of(event)) }}
    on.pointermove={touch.move(event.id, point_of(event), size / event.width)}
    on.contextmenu.prevent={}
  >
    <Ring/>
    <Bracts/>
    if tuning.scale is some(scale) { <Petals scale={scale}/> }
    <Seeds/>
    if tuning.scale is some(scale) { <StepRing scale={scale}/> }
  </svg>
}
