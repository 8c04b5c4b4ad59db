// The controls that set the angle.
import icons { Icon }
import ../rules/angle { Angle, ticks_per_turn }
import ../rules/find_angle
import ../rules/note { cents }
import ../rules/preset { Preset, story }
import ../state/commands
import ../state/drift
import ../state/tuning
import ./text_field { Advice, TextField }

const slider_step = 100

pub view AngleControls() {
  <section class="panel" aria-label="Angle between seeds">
    <header>
      <h2>"Angle " <b id="degrees" tabindex="-1">{tuning.angle.degrees_text()}</b></h2>
      <TextField
        class="fraction"
        field={:angle}
        figure={tuning.angle.fraction_text()}
        label="Fraction of a turn"
        after="of a turn"
        exit_to="degrees"
      />
      <Advice class="advice" field={:angle}/>
    </header>
    <Slider/>
    <Presets/>
  </section>
}

view Slider() {
  <div class="slider-row">
    <button class="icon small ghost" aria-label="Narrow the angle" on.click={tuning.narrow()}>
      <Icon name={icons.minus}/>
    </button>
    <input
      type="range"
      aria-label="Angle"
      aria-valuetext={tuning.angle.degrees_text()}
      min="0"
      max={ticks_per_turn - slider_step}
      step={slider_step}
      value={tuning.angle.ticks()}
      on.keydown={commands.share_arrows(event)}
      on.input={tuning.set_angle(find_angle.from_ticks(value))}
    />
    <button class="icon small ghost" aria-label="Widen the angle" on.click={tuning.widen()}>
      <Icon name={icons.plus}/>
    </button>
    <button class="choice" aria-pressed={drift.is_on} on.click={drift.toggle()}>
      <Icon name={icons.rotate_cw}/>"Drift"
    </button>
  </div>
}

view Presets() {
  live current = Preset.all.first_where(one => one.angle() == tuning.angle)
  live interval = cents(tuning.angle.share, tuning.angle).to_fixed(1)

  <div class="choices" role="group" aria-label="Angles to try">
    for one in Preset.all {
      <button class="choice" aria-pressed={@current == one} on.click={tuning.pick_preset(one)}>
        {one.label}
      </button>
    }
  </div>
  <p id="story">
    if @current is some(current) {
      "{story(current)}"
    } else {
      "Each seed is {@interval}¢ past the last. A piano's keys are 100¢ apart."
    }
  </p>
}
