// The sizes of the scale's two steps, which can be typed in.
import ../rules/note { cents }
import ../rules/scale { Scale, Step }
import ./text_field { Advice, TextField }

// The cents are rounded, so the sum is shown in whole parts of an octave, where it's exact.
pub view Steps(scale: Scale) {
  live angle = scale.head.angle
  live counts = scale.step_counts()

  // Rounding must never make a step look like nothing, or the two steps look alike.
  live finest = cents(min(scale.small, scale.large - scale.small), @angle)
  live places = if @finest < 0.2 { 3 } else { 1 }
  live large = cents(scale.large, @angle).to_fixed(@places)
  live small = cents(scale.small, @angle).to_fixed(@places)

  <div id="steps" tabindex="-1">
    <SizeField step={:large} count={@counts.0} figure={@large}/>
    <SizeField step={:small} count={@counts.1} figure={@small}/>
    <p class="sum">
      "({@counts.0}×{scale.large} + {@counts.1}×{scale.small}) / {@angle.parts} = 1 octave"
    </p>
    for step in Step.all { <Advice class="advice" field={:step(step)}/> }
  </div>
}

view SizeField(step: Step, count: Int, figure: Str) {
  <TextField
    class={step.name}
    field={:step(step)}
    figure={figure}
    label="Size of the {step.name} step, in cents"
    before="{count} {step.name} of "
    after="¢"
    exit_to="steps"
  />
}
