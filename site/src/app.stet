// A sunflower's seed head as a keyboard. rules/ has the arithmetic, state/ has what the player has
// set and is playing, and views/ draws it.
import widgets/toasts
import ./sound/speaker { Speaker }
import ./sound/synth { Synth }
import ./state/address
import ./state/commands
import ./state/drift
import ./state/playing
import ./state/touch
import ./state/tuning
import ./state/typing
import ./views/angle_controls { AngleControls }
import ./views/flower { Flower }
import ./views/help { Help }
import ./views/keyboard { Keyboard }
import ./views/play_buttons { PlayButtons }
import ./views/readout { Readout }
import ./views/scale_picker { ScalePicker }
import ./views/seed_controls { SeedControls }
import ./views/share_button { ShareButton }
import ./views/sound_controls { SoundControls }

with Speaker = Synth {}

// These two start no tone in a hidden tab, and no handler or task goes around them.
claim never uses Speaker.start except [playing.hold, playing.set_droning]

// Anything else that ends a note lets it ring out.
claim never uses Speaker.silence except [commands.hush]

// A key or a button that's let go in another window is never reported, and would sound forever.
task let_go_on_leaving {
  loop {
    await Window.wait_for(["blur", "visibilitychange"])
    touch.lift_all()
    playing.let_go_of_all()
  }
}

// What the page plays by itself carries on without the focus, but not out of view.
task hush_when_hidden {
  loop {
    await Window.wait_for(["visibilitychange"])
    if not Window.is_visible() { commands.hush() }
  }
}

// Browsers limit how often the address may change, so this waits for a drag to pause. A drift never
// pauses, so only its start and its end count as changes.
task keep_in_address {
  restart on drift.still_angle,
    tuning.seed_count,
    tuning.setting.picked_size,
    tuning.setting.picked_mode

  await sleep(300ms)
  address.show(tuning.setting)
}

// A release is heard here, because what was pressed may no longer be drawn by then.
view Page() {
  <div
    class="page dark"
    on.mount={commands.listen_for_escape()}
    on.keydown={
      typing.let_go_if_meta_is_down(event)
      typing.keep_held_key_from_typing(event)
      commands.press(event)
      typing.press(event)
    }
    on.keyup={typing.release(event)}
    on.pointerup={touch.lift(event.id)}
    on.pointercancel={touch.lift(event.id)}
  >
    <header class="masthead">
      <hgroup>
        <h1>"Sunflower Scale Keyboard"</h1>
        <p>"One turn is one octave, so each seed's direction is its pitch."</p>
      </hgroup>
      <div class="choices">
        <SoundControls/>
        <ShareButton/>
        <Help/>
      </div>
    </header>
    <main>
      <div class="stage">
        <Flower/>
        <footer><Readout/><PlayButtons/></footer>
      </div>
      <div class="controls">
        <AngleControls/>
        <SeedControls/>
        <ScalePicker/>
        <Keyboard/>
      </div>
    </main>
    <toasts.ToastList/>
  </div>
}
