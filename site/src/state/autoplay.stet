// The page playing by itself. It looks at the tuning afresh for each note, so the player can go on
// turning the angle meanwhile.
import ../rules/note { Note }
import ../rules/spirals { Family, Winding }
import ./playing
import ./tuning

pub type Piece = scale | spirals(Winding)

pub var piece: Piece? = none

// The spiral that's being strummed.
pub var arm = 0

pub live family: Family? = tuning.families.first_where(one => @piece == Piece.spirals(one.winding))

pub fn toggle(picked: Piece) {
  @piece = if @piece == picked { none } else { picked }
}

pub fn stop() { @piece = none }

task perform {
  restart on @piece

  playing.let_go(:autoplay)
  match (@piece else return) {
    :scale => await run_up_and_down()
    :spirals(_) => await strum_each_arm()
  }

  stop()
}

fn run_up_and_down() {
  var step = 0
  while tuning.scale is some(scale) and step <= 2 * scale.size() {
    degree = min(step, 2 * scale.size() - step)
    await sound(scale.note(degree), max(60ms, min(2400ms / scale.size(), 300ms)))
    step += 1
  }
}

// This begins on home, which may be partway along its arm.
fn strum_each_arm() {
  arm_count = @family?.arm_count else return
  @arm = tuning.home % arm_count
  var along = tuning.home / arm_count
  while @family is some(family) {
    if family.arm(@arm).get(along) is some(seed) {
      await sound(Note { seed }, 140ms)
      along += 1
    } else {
      await sleep(280ms)
      @arm = (@arm + 1) % family.arm_count
      along = 0
    }
  }
}

fn sound(note: Note, time: Duration) {
  playing.hold(:autoplay, note)
  await sleep(time)
  playing.let_go(:autoplay)
}
