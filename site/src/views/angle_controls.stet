// The controls that set the angle.
import icons { Icon }
import ../rules/angle { Angle, Mistake, ticks_per_turn }
import ../rules/note { cents }
import ../rules/preset { Preset, story }
import ../state/commands
import ../state/drift
import ../state/fields
import ../state/tuning

const slider_step = 100

pub view AngleControls() {
  <section class="panel" aria-label="Angle between seeds">
    <header>
      <h2>"Angle " <b id="degrees" tabindex="-1">{tuning.angle.degrees_text()}</b></h2>
      <FractionField/>
    </header>
    <Slider/>
    <Presets/>
  </section>
}

view Slider() {
  <div class="slider-row">
    <button class="icon small ghost" aria-label="Narrow the angle" on.click={tuning.narrow()}>
      <Icon name={icons.minus}/>
    </button>
    <input
      type="range"
      aria-label="Angle"
      aria-valuetext={tuning.angle.degrees_text()}
      min="0"
      max={ticks_per_turn - slider_step}
      step={slider_step}
      value={tuning.angle.ticks()}
      on.keydown={commands.share_arrows(event)}
      on.input={tuning.set_angle(Angle.from_ticks(value))}
    />
    <button class="icon small ghost" aria-label="Widen the angle" on.click={tuning.widen()}>
      <Icon name={icons.plus}/>
    </button>
    <button class="choice" aria-pressed={drift.is_on} on.click={drift.toggle()}>
      <Icon name={icons.rotate_cw}/>"Drift"
    </button>
  </div>
}

view Presets() {
  live current = Preset.all.first_where(one => one.angle() == tuning.angle)
  live interval = cents(tuning.angle.share, tuning.angle).to_fixed(1)

  <div class="choices" role="group" aria-label="Angles to try">
    for one in Preset.all {
      <button class="choice" aria-pressed={@current == one} on.click={tuning.choose_preset(one)}>
        {one.label}
      </button>
    }
  </div>
  <p id="story">
    if @current is some(current) {
      "{story(current)}"
    } else {
      "Each seed is {@interval}¢ past the last. A piano's keys are 100¢ apart."
    }
  </p>
}

view FractionField() {
  var draft = tuning.angle.fraction_text()
  var mistake: Mistake? = none

  fn show_angle() {
    @draft = tuning.angle.fraction_text()
    @mistake = none
  }

  fn apply() {
    typed = Angle.parse(@draft) catch problem {
      @mistake = problem
      return
    }

    tuning.set_angle(typed)
    show_angle()
  }

  // The typing keys can't play while this field has the focus, and a slider would keep ← and →. So
  // the focus goes to the angle's figure, which takes no keys.
  fn submit() {
    apply()
    if @mistake is none { Window.focus("degrees") }
  }

  task follow_angle {
    restart on tuning.angle, fields.reset_count

    show_angle()
  }

  <form on.submit={submit()}>
    <input
      aria-label="Fraction of a turn"
      aria-invalid={@mistake is not none}
      autocomplete="off"
      value={edit @draft}
      on.focus={drift.stop()}
      on.change={apply()}
    />
    <span>"of a turn"</span>
  </form>
  if @mistake is some(mistake) { <p class="danger" role="alert">{mistake.advice}</p> }
}
