// The flower, which is the instrument.
import ../state/tuning
import ./seeds { Seeds }

const size = 1000.0

pub view Flower() {
  <svg
    class="flower"
    viewBox="{-size / 2.0} {-size / 2.0} {size} {size}"
    role="img"
    aria-label="A sunflower with {tuning.seed_count.with_noun("seed", "seeds")}"
  >
    <Seeds/>
  </svg>
}
