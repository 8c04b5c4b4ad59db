// Offers the two-step scales, and describes the one that's in use.
import ../rules/head { SeedCount }
import ../state/drift
import ../state/tuning
import ./mode_picker { ModePicker }
import ./ruler { Ruler }
import ./steps { Steps }

const count_width = 40
const counts_to_the_left = 6

pub view ScalePicker() {
  <section class="panel" aria-label="Two-step scales">
    <header>
      <h2>
        "Two-step scales "
        if tuning.scale is some(scale) { <b id="scale-size">"{scale.size()} notes"</b> }
      </h2>
      <p>"Seed counts with just two sizes of gap"</p>
    </header>
    <Counts/>
    <div class="in-use">
      if tuning.scale is some(scale) {
        <ModePicker scale={scale}/>
        <Ruler scale={scale}/>
        <Steps scale={scale}/>
      } else if tuning.two_step_counts.is_empty() {
        <p>"At this angle every gap is the same size. Turn it a little to find a scale."</p>
      } else {
        <p>"One seed isn't a scale yet. Pick a count to grow more."</p>
      }
    </div>
  </section>
}

// An angle may have hundreds of these, so they scroll.
view Counts() {
  live index_in_use = tuning.two_step_counts.find_where(count => tuning.scale_size == count)

  // A count that's clicked is in view already, and shouldn't move out from under the pointer.
  var was_clicked = false

  fn pick(count: SeedCount) {
    @was_clicked = tuning.scale_size != count
    tuning.pick_scale(count)
  }

  task show_count_in_use {
    restart on drift.still_angle, @index_in_use

    if replace(edit @was_clicked, false) { return }
    index = @index_in_use else return
    Window.scroll("counts", max(index - counts_to_the_left, 0) * count_width, 0)
  }

  <div id="counts" class="counts" style.grid-auto-columns="{count_width}px">
    for count in tuning.two_step_counts {
      <button
        class="choice"
        class.ungrown={count > tuning.seed_count}
        aria-label="Scale of {count} notes"
        aria-pressed={tuning.scale_size == count}
        on.click={pick(count)}
      >
        {count}
      </button>
    }
  </div>
}
