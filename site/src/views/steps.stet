// The sizes of the scale's two steps, which can be typed in.
import ../rules/note { cents }
import ../rules/scale { Scale, Step }
import ../rules/step_size { Refusal }
import ../state/drift
import ../state/fields
import ../state/tuning

// What's been typed in one of the fields. A field that has none shows its figure.
data Draft { step: Step, text: Text, refusal: Refusal? = none }

// The cents are rounded, so the sum is shown in whole parts of an octave, where it's exact.
pub view Steps(scale: Scale) {
  live angle = scale.head.angle
  live counts = scale.step_counts()

  // Rounding must never make a step look like nothing, or the two steps look alike.
  live finest = cents(min(scale.small, scale.large - scale.small), @angle)
  live places = if @finest < 0.2 { 3 } else { 1 }
  live large = cents(scale.large, @angle).to_fixed(@places)
  live small = cents(scale.small, @angle).to_fixed(@places)

  var draft: Draft? = none

  task show_figures {
    restart on tuning.angle, tuning.scale_size, fields.reset_count

    @draft = none
  }

  <div id="steps" tabindex="-1">
    <SizeField step={:large} count={@counts.0} figure={@large} draft={edit @draft}/>
    <SizeField step={:small} count={@counts.1} figure={@small} draft={edit @draft}/>
    <p class="sum">
      "({@counts.0}×{scale.large} + {@counts.1}×{scale.small}) / {@angle.parts} = 1 octave"
    </p>
    if @draft is some(draft) and draft.refusal is some(refusal) {
      <p class="danger" role="alert">{refusal.advice(draft.step)}</p>
    }
  </div>
}

view SizeField(step: Step, count: Int, figure: Str, edit draft: Draft?) {
  live own = if @draft?.step == step { @draft } else { none }
  live text = @own?.text else Text(figure)

  // The figure is rounded, so only text that's been typed is a size.
  fn apply() {
    typed = @own else return
    tuning.set_step(step, step_size.parse(typed.text)) catch refusal {
      @draft = Draft { ..typed, refusal }
      return
    }

    @draft = none
  }

  // The typing keys can't play while this field has the focus, so that goes to the row round it.
  fn submit() {
    apply()
    if @own is none { Window.focus("steps") }
  }

  <form class={step.name} on.submit={submit()}>
    "{count} {step.name} of "
    <input
      aria-label="Size of the {step.name} step, in cents"
      aria-invalid={@own?.refusal is not none}
      autocomplete="off"
      style.--characters={max(figure.size, @text.char_count())}
      value={@text}
      on.focus={drift.stop()}
      on.input={@draft = Draft { step, text: value, refusal: @own?.refusal }}
      on.blur={apply()}
    />
    "¢"
  </form>
}
