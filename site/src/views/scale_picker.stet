// Offers the two-step scales, and describes the one that's chosen.
import ../rules/note { cents }
import ../rules/scale { Scale }
import ../state/tuning
import ./ruler { Ruler }

pub view ScalePicker() {
  <section class="panel" aria-label="Two-step scales">
    <header>
      <h2>"Two-step scales"</h2>
      <p>"These seed counts leave just two sizes of gap"</p>
    </header>
    <div class="counts">
      for count in tuning.two_step_counts {
        <button
          class="choice"
          class.ungrown={count > tuning.seed_count}
          aria-label="Scale of {count} notes"
          aria-pressed={tuning.scale_size == count}
          on.click={tuning.choose_scale(count)}
        >
          {count}
        </button>
      }
    </div>
    <div class="chosen">
      if tuning.scale is some(scale) {
        <Ruler scale={scale}/>
        <Steps scale={scale}/>
      } else if tuning.two_step_counts.is_empty() {
        <p>"At this angle every gap is the same size. Turn it a little to find a scale."</p>
      } else {
        <p>"One seed isn't a scale yet. Pick a count to grow more."</p>
      }
    </div>
  </section>
}

// The cents are rounded, so the sum is shown in whole parts of an octave, where it's exact.
view Steps(scale: Scale) {
  live angle = scale.head.angle
  live counts = scale.step_counts()

  <p id="steps">
    <span class="large">"{@counts.0} large of {cents(scale.large, @angle).to_fixed(1)}¢"</span>
    <span class="small">"{@counts.1} small of {cents(scale.small, @angle).to_fixed(1)}¢"</span>
    <span class="sum">
      "({@counts.0}×{scale.large} + {@counts.1}×{scale.small}) / {@angle.parts} = 1 octave"
    </span>
  </p>
}
