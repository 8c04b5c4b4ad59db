// Shows the scale's mode, and offers the others.
import icons { Icon }
import widgets/menus
import ../rules/mode { Mode, in_mode, name_of }
import ../rules/scale { Scale }
import ../state/playing
import ../state/tuning

pub view ModePicker(scale: Scale) {
  live name = name_of(scale)

  <div class="modes" role="group" aria-label="Mode">
    <StepButton label="Previous mode" steps={-1}/>
    <menus.Popover id="mode" class="choice" popup_label="Modes">
      view label() {
        <span class="words">
          <span id="mode-number">"Mode {tuning.mode} of {scale.size()}"</span>
          if @name is some(name) { " "<b id="mode-name">{name}</b> }
        </span>
        <Icon name={icons.chevron_down}/>
      }
      // A click between the buttons has to give this list the focus, and not the popover round it,
      // or Page Up and Home would no longer scroll it.
      <div class="options" class.named={@name is not none} tabindex="-1">
        for mode in 1..=scale.size() {
          <Option
            mode={mode}
            name={if @name is none { none } else { name_of(in_mode(scale, mode)) }}
          />
        }
      </div>
    </menus.Popover>
    <StepButton label="Next mode" steps={1}/>
  </div>
}

// A tap makes no click while other fingers are holding a chord, so this follows the pointer itself.
// A click that has no count comes from the keyboard or a screen reader.
view StepButton(label: Str, steps: Int) {
  var is_pressed = false

  <button
    class="choice"
    aria-label={label}
    on.pointerdown={@is_pressed = event.button == 0}
    on.pointerleave={@is_pressed = false}
    on.pointerup={if replace(edit @is_pressed, false) { playing.step_mode(steps) }}
    on.click={if event.click_count == 0 { playing.step_mode(steps) }}
  >
    <Icon name={if steps < 0 { icons.chevron_left } else { icons.chevron_right }}/>
  </button>
}

view Option(mode: Mode, name: Str?) {
  live suffix = if name is some(known) { " {known}" } else { "" }
  live is_in_use = mode == tuning.mode

  <button
    class="choice"
    aria-label="Mode {mode}{@suffix}"
    aria-pressed={@is_in_use}
    autofocus={@is_in_use}
    on.click={
      playing.change_mode(mode)
      menus.close_popover()
    }
  >
    "{mode}{@suffix}"
  </button>
}
