import random
import test_tabs { BrowserTab, css, open_tab, wait }
import ../helpers {
  Silent, angle_field, enter, flower, heard, large_field, now_sounding, open_diatonic, open_head,
  press_flower, set_head, still_held,
}
import ../rules/angle { Angle }
import ../rules/disc { Disc }
import ../rules/head { Head }
import ../rules/note { Note }
import ../rules/typed_angle
import ../sound/speaker { Speaker }

with test_tabs, Speaker = Silent {}

test "a press off a seed's center sounds that seed, and not the spoke that runs under it" {
  tab = open_head("55/144", 233)
  press_flower(tab, -88.4, 39.8)
  expect tab.texts(css("#readout > *")) == ["A♭ +33¢", "Seed 29 · 833.3¢ above C · 423.4 Hz"]
  tab.pointer_up()
  press_flower(tab, 3.8, -81.5)
  expect heard() == [423.4, 265.4] and tab.has_text(css("#readout"), "Seed 22 ·")
}

test "a seed that has no spoke of its own still wins over its neighbor's" {
  tab = open_head("69/305", 400)
  press_flower(tab, 138.8, -120.2)
  expect heard() == [287.8] and tab.has_text(css("#readout"), "Seed 174 ·")
}

test "a stroke from one side of a seed to the other sounds only that seed" {
  tab = open_head("55/144", 233)
  press_flower(tab, -88.4, 39.8)
  tab.point_at(flower(), -94.0, 26.0)
  expect heard() == [423.4]
}

test "a strum along a spiral sounds no spoke that it doesn't touch" {
  // This goes slowly from seed 143 to seed 164. The spokes between them pass under the seeds.
  tab = open_head("55/144", 233)
  press_flower(tab, 216.4, -18.9)
  for i in 1..=20 {
    tab.point_at(flower(), 216.4 + 0.805 * F64(i), -18.9 + 1.455 * F64(i))
  }

  expect heard() == [308.1, 312.6]
}

// Goes straight from each seed's center to the next. They're numbered from 1, as in the readout.
fn strum(tab: BrowserTab, head: Head, numbers: [Int]) {
  places = Disc(head).places
  path = numbers.map(number => places[number - 1])
  press_flower(tab, path[0].x, path[0].y)
  for at in path[1..] { tab.point_at(flower(), at.x, at.y) }
}

test "a strum along a spiral sounds its seeds, and not the faint spokes that it crosses" {
  strum(open_head("31/53", 233), Head(Angle(31, 53), 233), [61, 90, 119, 148, 177, 206])
  expect heard() == [279.3, 272.1, 265.1, 516.5, 503.1, 490.1]
}

test "in mode 4, a strum along a spiral sounds its seeds, and not the faint spokes" {
  tab = open_tab("/?angle=31/53&seeds=233&scale=7&mode=4")
  strum(tab, Head(Angle(31, 53), 233).turned_to(3), [61, 90, 119, 148, 177, 206])
  expect heard() == [331.1, 322.5, 314.2, 306.1, 298.2, 290.5]
}

test "a falling spiral of a full head only falls" {
  strum(open_head("69/305", 400), Head(Angle(69, 305), 400), List.filled_by(16, i => 61 + 22 * i))
  notes = heard()
  expect notes.size == 16 and notes[0] == 389.4 and notes[15] == 306.7
  for i in 1..16 { expect notes[i] < notes[i - 1] }
}

// A tab in Chromium is slow to open, so this draws all of its heads and strokes in one.
test "among faint spokes, any stroke sounds the seed that it ends on, and none that it misses" {
  set_time_limit(120s)
  tab = open_tab("/")
  var dice = random.new(1)
  for _ in 0..12 {
    angle = Angle(dice.below(400), 25 + dice.below(200))
    head = Head(angle, angle.parts + 1 + dice.below(400 - angle.parts))
    if head.keys.size <= 24 { continue }
    set_head(tab, angle.fraction_text(), head.seed_count)
    for _ in 0..4 {
      from = Point.polar(dice.float(), 280.0 * dice.float())
      check_stroke(tab, head, from, dice.below(head.seed_count))
    }
  }
}

fn check_stroke(tab: BrowserTab, head: Head, from: Point, last_seed: Int) {
  disc = Disc(head)
  to = disc.places[last_seed]
  press_flower(tab, from.x, from.y)
  pressed = heard().size
  tab.point_at(flower(), to.x, to.y)
  expect still_held() == [hertz_of(head, last_seed)]
  tab.pointer_up()

  // Half of a seed's outline, which is 1.5 wide, lies outside its radius.
  touched = List
    .filled_by(head.seed_count, seed => seed)
    .filter(seed => disc.places[seed].distance_to_line(from, to) <= disc.seed_radius + 0.75)
    .map(seed => hertz_of(head, seed))

  expect heard()[pressed..].filter(hertz => not touched.has(hertz)) == []
}

fn hertz_of(head: Head, seed: Int) -> F64 { Note { seed }.hertz(head).round_to(1) }

test "a press on a faint spoke sounds its key" {
  tab = open_head("9/25", 50)
  press_flower(tab, 196.6, -63.9)
  expect heard() == [300.5] and still_held() == [300.5]
}

test "a stroke that's pressed on a faint spoke holds its key all along it" {
  tab = open_head("9/25", 50)
  press_flower(tab, 157.9, -51.3)
  tab.point_at(flower(), 235.3, -76.4)
  expect heard() == [300.5] and still_held() == [300.5]
}

test "a finger that comes onto a faint spoke is silent until it reaches a seed" {
  tab = open_head("9/25", 50)
  press_flower(tab, 280.0, -30.0)
  for (x, y) in [(200.0, -52.0), (196.6, -63.9)] { tab.point_at(flower(), x, y) }
  expect heard() == []
  tab.point_at(flower(), 235.3, -76.4)
  expect heard() == [300.5] and still_held() == [300.5]
}

test "a finger keeps its key on the ground beside it, and once past that, needs a seed again" {
  // These go straight out from seed 46, to 33 from its center and then to 42.
  tab = open_head("9/25", 50)
  press_flower(tab, 235.3, -76.4)
  tab.point_at(flower(), 266.7, -86.6)
  expect still_held() == [300.5]
  for (x, y) in [(275.2, -89.4), (266.7, -86.6)] { tab.point_at(flower(), x, y) }
  expect heard() == [300.5] and still_held() == []
  tab.point_at(flower(), 235.3, -76.4)
  expect heard() == [300.5, 300.5]
}

test "after Escape, a finger that stays on its seed is silent, and the spoke's next seed sounds" {
  tab = open_head("9/25", 50)
  press_flower(tab, 157.9, -51.3)
  tab.press("escape")
  tab.point_at(flower(), 196.6, -63.9)
  expect heard() == [300.5] and still_held() == []
  tab.point_at(flower(), 235.3, -76.4)
  expect still_held() == [300.5]
}

test "a finger that the head turns under keeps its note, or its silence, until it moves on" {
  // These are on seeds 7 and 8. After ], they're on seeds 8 and 9, and then both go to home.
  tab = open_diatonic(3)
  (x, y, kept) = each((110.8, 64.0, List.filled(1, 311.1)), (-68.7, -119.0, List<F64>()))
  press_flower(tab, x, y)
  tab.press("]")
  for wobble in [2.0, -2.0] { tab.point_at(flower(), x + wobble, y) }
  expect heard().size == 1 and now_sounding() == kept
  tab.point_at(flower(), 0.0, -94.0)
  expect now_sounding() == [261.6]
}

// The seeds of a fresh page.
fn sunflower_places() -> List<Point> { Disc(Head(Angle(377, 987), 233)).places }

// How long a pixel of the screen is in the flower's picture.
fn pixel_of(tab: BrowserTab) -> F64 { 1000.0 / tab.bounding_box(flower()).width }

test "the mouse keeps the note that it has bent if it moves by a pixel, and can then strum on" {
  tab = open_tab("/")
  tab.resize(1366, 768)
  (seed, second) = (sunflower_places()[199], sunflower_places()[1])
  press_flower(tab, seed.x, seed.y)
  for _ in 0..10 { tab.press("right") }
  for x in [seed.x + pixel_of(tab), seed.x] { tab.point_at(flower(), x, seed.y) }
  expect heard() == [263.7] and now_sounding() == [274.0]
  tab.point_at(flower(), second.x, second.y)
  expect now_sounding() == [341.0]
}

test "a trembling finger bends one tone while a second finger turns the ring" {
  set_time_limit(120s)
  tab = open_tab("/")
  tab.resize(1024, 768)
  (seed, pixel) = (sunflower_places()[199], pixel_of(tab))
  tab.finger_down(flower(), seed.x, seed.y)
  tab.finger_down(flower(), 0.0, -468.0, finger: 2)
  for move in 1..=30 {
    knob = Point.polar(F64(move) / 240.0, 468.0)
    tab.finger_move(flower(), knob.x, knob.y, finger: 2)
    tab.finger_move(flower(), seed.x + 2.0 * pixel * F64(move % 2), seed.y)
  }

  expect heard() == [263.7] and now_sounding() == [284.0]
}

test "in a drift, a trembling mouse holds one tone, and one that creeps along strums" {
  set_time_limit(5m)
  tab = open_tab("/")
  tab.resize(1366, 768)
  tab.set_frame_rate(10)
  (seed, pixel) = (sunflower_places()[199], pixel_of(tab))
  tab.click("Drift")
  press_flower(tab, seed.x, seed.y)
  for move in 1..=30 {
    wait(100ms)
    tab.point_at(flower(), seed.x + 2.0 * pixel * F64(move % 2), seed.y)
  }

  expect heard().size == 1 and still_held() == heard()
  tab.pointer_up()
  press_flower(tab, 0.0, 0.0)
  for at in (Point { x: 0.0, y: 0.0 }).path_to(Point { x: 296.0, y: 0.0 }, pixel) {
    wait(20ms)
    tab.point_at(flower(), at.x, at.y)
  }

  expect heard()[1..].size >= 5 and tab.attribute("Drift", "aria-pressed") == "true"
}

// Each way that the head can turn under a finger. Only the last moves home.
type Turn = arrow | button | slider | ring | typed_angle | typed_step | drift | mode

fn turn_head(tab: BrowserTab, turn: Turn, round: Int) {
  match turn {
    :arrow => tab.press("right")
    :button => tab.click("Narrow the angle")
    :slider => tab.type("Angle", "{137_600 + 100 * round}")
    :ring => {
      knob = Point.polar(0.01, 468.0)
      tab.finger_down(flower(), 0.0, -468.0, finger: 2)
      tab.finger_move(flower(), knob.x, knob.y, finger: 2)
      tab.finger_up(finger: 2)
    }
    :typed_angle => enter(tab, angle_field, "{137 + round}.7")
    :typed_step => enter(tab, large_field, "{110 + round}")
    :drift => if round == 0 { tab.click("Drift") } else { wait(300ms) }
    :mode => tab.press("]")
  }
}

// The finger lands on the edge of a seed, and stays within two pixels of a spot that's beside it.
test "however the head turns, a finger that only trembles starts no tone, and keeps its own" {
  set_time_limit(120s)
  (turn, (width, height)) = (each(Turn.all), each((360, 1400), (1366, 768)))
  tab = open_tab("/")
  tab.resize(width, height)
  tab.set_frame_rate(10)
  (disc, pixel) = (Disc(Head(Angle(377, 987), 233)), pixel_of(tab))
  var dice = random.new(width + Int(turn))
  start = beside(disc.places[100 + dice.below(133)], dice.float(), disc.seed_radius)
  spot = beside(start, dice.float(), 2.0 * pixel)
  tab.finger_down(flower(), start.x, start.y)
  pressed = heard()
  for round in 0..3 {
    turn_head(tab, turn, round)
    for _ in 0..2 {
      at = beside(spot, dice.float(), 2.0 * pixel)
      tab.finger_move(flower(), at.x, at.y)
    }

    // A change of mode lets go of a note that's outside the scale, as these all are.
    expect heard() == pressed and still_held() == (if turn == :mode { [] } else { pressed })
  }

  expect pressed.size == 1
}

fn beside(point: Point, direction: F64, distance: F64) -> Point {
  offset = Point.polar(direction, distance)
  Point { x: point.x + offset.x, y: point.y + offset.y }
}

test "in a drift, a finger that really moves holds what a press would sound, however that came" {
  set_time_limit(120s)
  tab = open_tab("/?seeds=24")
  tab.set_frame_rate(5)
  tab.click("Drift")
  var dice = random.new(1), at = Point { x: 100.0, y: 0.0 }, met = Set<Int?>()
  press_flower(tab, at.x, at.y)
  for _ in 0..20 {
    wait(600ms)
    at = beside(at, dice.float(), 7.0 * pixel_of(tab))
    tab.point_at(flower(), at.x, at.y)
    head = Head(typed_angle.parse(tab.value(angle_field)), 24)
    seed = Disc(head).key_at(at)?.first_seed
    expect now_sounding() == (if seed is some(held) { [hertz_of(head, held)] } else { [] })
    met.add(seed)
  }

  expect met.size >= 3
}

test "after a turn, a finger may slide about on what's beneath it, and tremble at the next turn" {
  // This is on seed 7, and then on seed 8. It slides for twelve pixels, one at a time.
  tab = open_diatonic(3)
  pixel = pixel_of(tab)
  press_flower(tab, 110.8, 64.0)
  tab.press("]")
  for i in 1..=12 { tab.point_at(flower(), 110.8 + F64(i) * pixel, 64.0) }
  for ticks in 0..8 {
    tab.type("Angle", "{210_500 + 500 * ticks}")
    for i in [14, 10] { tab.point_at(flower(), 110.8 + F64(i) * pixel, 64.0) }
  }

  expect heard().size == 1 and still_held() == heard()
}

test "a change of seed count isn't a turn, so the least move sounds what it has brought" {
  // Seed 2 is at three o'clock. With fewer seeds, its spoke is wide enough to reach the finger.
  tab = open_head("1/4", 400)
  press_flower(tab, 200.0, 30.0)
  tab.type("Seeds", "24")
  expect heard() == []
  tab.point_at(flower(), 200.0 + pixel_of(tab), 30.0)
  expect heard() == [311.1]
}

test "on a still head, a move of one pixel is enough to strum" {
  // The petal for C ends 13.5° from the top.
  tab = open_diatonic(2)
  edge = Point.polar(13.5 / 360.0, 400.0)
  press_flower(tab, edge.x + 0.5 * pixel_of(tab), edge.y)
  expect heard() == []
  tab.point_at(flower(), edge.x - 0.5 * pixel_of(tab), edge.y)
  expect heard() == [261.6]
}

test "a moving finger sounds the petals of a head with faint spokes" {
  tab = open_tab("/?angle=9/25&seeds=50&scale=5")
  press_flower(tab, -120.0, -360.0)
  tab.point_at(flower(), 180.0, -330.0)
  expect heard() == [261.6, 276.5] and still_held() == [276.5]
}

test "a stroke across a bold spoke sounds it" {
  tab = open_head("1/4", 8)
  press_flower(tab, -100.0, -109.0)
  tab.point_at(flower(), 100.0, -109.0)
  expect heard() == [261.6]
}

test "a stroke along a spoke sounds its one key once" {
  tab = open_head("1/4", 100)
  press_flower(tab, -60.0, 0.0)
  tab.point_at(flower(), -260.0, 0.0)
  expect heard() == [440.0] and still_held() == [440.0]
}

test "one quick stroke sounds every key that it crosses, in order" {
  // This crosses the spokes at eleven, twelve and one o'clock, and ends on bare ground.
  tab = open_head("7/12", 300)
  press_flower(tab, -180.0, -200.0)
  tab.point_at(flower(), 180.0, -200.0)
  expect heard() == [493.9, 261.6, 277.2] and still_held() == []
}

test "one quick stroke along a tight spiral sounds every seed" {
  // This goes from seed 21 to seed 31, which are less than 2 apart from one to the next.
  tab = open_head("1/400", 400)
  press_flower(tab, 19.7, -60.7)
  tab.point_at(flower(), 35.3, -69.4)
  expect heard() == [270.9, 271.3, 271.8, 272.3, 272.7, 273.2, 273.7, 274.2, 274.6, 275.1, 275.6]
}

test "the pointer plays nothing once its button is up" {
  tab = open_head("1/4", 100)
  press_flower(tab, -200.0, 0.0)
  tab.pointer_up()
  tab.point_at(flower(), 200.0, 0.0)
  expect heard() == [440.0]
}

test "each finger holds its own note, until the touch is interrupted" {
  tab = open_head("1/4", 100)
  tab.finger_down(flower(), 0.0, -200.0, finger: 1)
  tab.finger_down(flower(), -200.0, 0.0, finger: 2)
  tab.finger_down(flower(), -100.0, 0.0, finger: 3)
  tab.finger_up(finger: 2)
  expect still_held() == [261.6, 440.0]
  tab.cancel_touch()
  expect still_held() == []
}

test "leaving the tab ends a strum" {
  tab = open_head("1/4", 100)
  press_flower(tab, -200.0, 0.0)
  tab.hide()
  tab.show()
  tab.point_at(flower(), 200.0, 0.0)
  expect heard() == [440.0] and still_held() == []
}
