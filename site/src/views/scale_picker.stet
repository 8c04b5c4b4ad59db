// Offers the two-step scales, and describes the one that's chosen.
import ../rules/head { SeedCount }
import ../state/drift
import ../state/tuning
import ./mode_picker { ModePicker }
import ./ruler { Ruler }
import ./steps { Steps }

const count_width = 40
const counts_before_chosen = 6

pub view ScalePicker() {
  <section class="panel" aria-label="Two-step scales">
    <header>
      <h2>
        "Two-step scales "
        if tuning.scale is some(scale) { <b id="scale-size">"{scale.size()} notes"</b> }
      </h2>
      <p>"Seed counts with just two sizes of gap"</p>
    </header>
    <Counts/>
    <div class="chosen">
      if tuning.scale is some(scale) {
        <ModePicker scale={scale}/>
        <Ruler scale={scale}/>
        <Steps scale={scale}/>
      } else if tuning.two_step_counts.is_empty() {
        <p>"At this angle every gap is the same size. Turn it a little to find a scale."</p>
      } else {
        <p>"One seed isn't a scale yet. Pick a count to grow more."</p>
      }
    </div>
  </section>
}

// An angle may have hundreds of these, so they scroll.
view Counts() {
  live chosen_index = tuning.two_step_counts.find_where(count => tuning.scale_size == count)

  // A count that's clicked is in view already, and shouldn't move out from under the pointer.
  var was_clicked = false

  fn choose(count: SeedCount) {
    @was_clicked = tuning.scale_size != count
    tuning.choose_scale(count)
  }

  task show_chosen {
    restart on drift.still_angle, @chosen_index

    if replace(edit @was_clicked, false) { return }
    index = @chosen_index else return
    Window.scroll("counts", max(index - counts_before_chosen, 0) * count_width, 0)
  }

  <div id="counts" class="counts" style.grid-auto-columns="{count_width}px">
    for count in tuning.two_step_counts {
      <button
        class="choice"
        class.ungrown={count > tuning.seed_count}
        aria-label="Scale of {count} notes"
        aria-pressed={tuning.scale_size == count}
        on.click={choose(count)}
      >
        {count}
      </button>
    }
  </div>
}
