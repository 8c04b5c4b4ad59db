// The typing keys on screen, each marked with the note that it plays.
import icons { Icon }
import ../rules/layout { Place }
import ../state/playing
import ../state/touch
import ../state/tuning
import ../state/typing

pub view Keyboard() {
  <section class="panel" aria-label="Typing keys">
    <header>
      <h2>"Type to play it"</h2>
      <div class="row">
        <button
          class="small ghost"
          disabled={not typing.can_shift_by(-1)}
          on.click={typing.shift_by(-1)}
        >
          <Icon name={icons.arrow_down}/>"Lower"
        </button>
        <button
          class="small ghost"
          disabled={not typing.can_shift_by(1)}
          on.click={typing.shift_by(1)}
        >
          <Icon name={icons.arrow_up}/>"Higher"
        </button>
      </div>
    </header>
    // These handlers have the board follow a pressed pointer out of the window. A cap can't, since
    // it may go blank meanwhile.
    <div class="board" on.pointerdown={} on.pointermove={}>
      for row in reverse 0..layout.rows.size {
        <div class="caps" style.--row={row}>
          for column in 0..layout.columns { <Cap place={Place { row, column }}/> }
        </div>
      }
    </div>
  </section>
}

// Tab skips these, since each has a real key. A click that has no count comes from a screen reader.
view Cap(place: Place) {
  live note = typing.note_at(place)

  if @note is some(note) {
    piano_key = note.nearest_piano_key(tuning.head)
    <button
      class="cap plain"
      class.home-note={note.seed == tuning.home}
      class.down={playing.is_held(note)}
      tabindex="-1"
      aria-label="Key {place.legend()}: {piano_key.label()}"
      on.pointerdown={if event.button == 0 { touch.press_key(event.id, place) }}
      on.click={if event.click_count == 0 { playing.tap(note) }}
      on.contextmenu.prevent={}
    >
      <span class="legend">{place.legend()}</span>
      <span class="note">{piano_key.label()}</span>
    </button>
  } else {
    <div class="cap blank"><span class="legend">{place.legend()}</span></div>
  }
}
