// Turns the angle slowly by itself, so the player can watch the spirals rearrange.
import ../rules/dial { Twist }
import ../rules/point { Point }
import ./tuning

// This is the speed of the ring, so the flower's rim moves as fast whatever the seed count.
const turns_per_second = 0.04

pub var is_on = false

// A task can follow this in place of the angle, so that a drift doesn't restart it on every frame.
pub live still_angle = if @is_on { none } else { some(tuning.angle) }

pub fn toggle() { @is_on = not @is_on }

pub fn stop() { @is_on = false }

task keep_turning {
  run while @is_on

  var twist = Twist { direction: 0.0 }
  var left_at = tuning.angle
  var last_frame = await Window.next_frame()
  loop {
    now = await Window.next_frame()

    // Once the player sets the angle, by any control, it should stay where they put it.
    if tuning.angle != left_at { break }

    // A hidden tab gets no frames, so a long gap counts as a short one.
    turns = turns_per_second * min(now - last_frame, 100.0) / 1000.0
    knob = Point.polar(twist.direction + turns, dial.radius)
    tuning.turn_by(twist.follow(knob, tuning.seed_count))
    left_at = tuning.angle
    last_frame = now
  }

  stop()
}
