// Offers the two-step scales, and describes the one that's chosen.
import ../rules/head { SeedCount }
import ../rules/note { cents }
import ../rules/scale { Scale }
import ../state/drift
import ../state/tuning
import ./mode_picker { ModePicker }
import ./ruler { Ruler }

const count_width = 40
const counts_before_chosen = 6

pub view ScalePicker() {
  <section class="panel" aria-label="Two-step scales">
    <header>
      <h2>
        "Two-step scales "
        if tuning.scale is some(scale) { <b id="scale-size">"{scale.size()} notes"</b> }
      </h2>
      <p>"Seed counts with just two sizes of gap"</p>
    </header>
    <Counts/>
    <div class="chosen">
      if tuning.scale is some(scale) {
        <ModePicker scale={scale}/>
        <Ruler scale={scale}/>
        <Steps scale={scale}/>
      } else if tuning.two_step_counts.is_empty() {
        <p>"At this angle every gap is the same size. Turn it a little to find a scale."</p>
      } else {
        <p>"One seed isn't a scale yet. Pick a count to grow more."</p>
      }
    </div>
  </section>
}

// An angle may have hundreds of these, so they scroll.
view Counts() {
  live chosen_index = tuning.two_step_counts.find_where(count => tuning.scale_size == count)

  // A count that's clicked is in view already, and shouldn't move out from under the pointer.
  var was_clicked = false

  fn choose(count: SeedCount) {
    @was_clicked = tuning.scale_size != count
    tuning.choose_scale(count)
  }

  task show_chosen {
    restart on drift.still_angle, @chosen_index

    if replace(edit @was_clicked, false) { return }
    index = @chosen_index else return
    Window.scroll("counts", max(index - counts_before_chosen, 0) * count_width, 0)
  }

  <div id="counts" class="counts" style.grid-auto-columns="{count_width}px">
    for count in tuning.two_step_counts {
      <button
        class="choice"
        class.ungrown={count > tuning.seed_count}
        aria-label="Scale of {count} notes"
        aria-pressed={tuning.scale_size == count}
        on.click={choose(count)}
      >
        {count}
      </button>
    }
  </div>
}

// The cents are rounded, so the sum is shown in whole parts of an octave, where it's exact.
view Steps(scale: Scale) {
  live angle = scale.head.angle
  live counts = scale.step_counts()

  // Rounding must never make a step look like nothing, or the two steps look alike.
  live finest = cents(min(scale.small, scale.large - scale.small), @angle)
  live places = if @finest < 0.2 { 3 } else { 1 }

  <p id="steps">
    <span class="large">
      "{@counts.0} large of {cents(scale.large, @angle).to_fixed(@places)}¢"
    </span>
    <span class="small">
      "{@counts.1} small of {cents(scale.small, @angle).to_fixed(@places)}¢"
    </span>
    <span class="sum">
      "({@counts.0}×{scale.large} + {@counts.1}×{scale.small}) / {@angle.parts} = 1 octave"
    </span>
  </p>
}
