import ./angle { Angle }
import ./head { Head }

// Four bold spokes, with home at the top and then a quarter of a turn for each seed.
fn cross(home: Int) -> Disc { Disc(Head(Angle(1, 4), 100).turned_to(home)) }

fn up(distance: F64) -> Point { Point { x: 0.0, y: -distance } }

fn landed() -> Finger { Finger(stroke.spot_at(cross(0), none, up(100.0))) }

// The head has turned the second seed's spoke under it.
fn rested() -> Finger {
  var finger = landed()
  finger.rest(cross(1), none)
  finger
}

test "on a still head, the least move counts, and strums" {
  var finger = landed()
  expect not finger.is_tremor(up(100.1), 1.0, is_drifting: false)
  expect finger.move(cross(0), none, up(100.1)).map(spot => spot.strummed) == [some(0)]
}

test "after a turn, or in a drift, a move counts only beyond six pixels, whatever their size" {
  (finger, is_drifting) = each((rested(), false), (rested(), true), (landed(), true))
  pixel = each(0.5, 1.0, 3.0)
  expect finger.is_tremor(up(100.0 + 6.0 * pixel), pixel, is_drifting)
  expect not finger.is_tremor(up(100.0 + 6.01 * pixel), pixel, is_drifting)
}

test "a turn leaves a finger where it was, over the key that has come beneath it" {
  expect landed().spot == Spot { at: up(100.0), pressed: 0, strummed: 0 }
  expect rested().spot == Spot { at: up(100.0), pressed: 1, strummed: 1 }
}

test "after a turn, a finger strums nothing until it leaves what's beneath it" {
  var finger = rested()
  for distance in [150.0, 200.0] { expect finger.move(cross(1), none, up(distance)) == [] }
  expect finger.spot.at == up(200.0)

  // This crosses bare ground to the third seed's spoke, and then goes along that.
  spots = finger.move(cross(1), none, Point { x: 200.0, y: 0.0 })
  expect Set.of(spots.map(spot => spot.strummed)).keys() == [none, some(2)]
  expect finger.move(cross(1), none, Point { x: 201.0, y: 0.0 }).size == 1
}

test "a finger that has really moved is steadied again only by a drift or another turn" {
  var finger = rested()
  _ = finger.move(cross(1), none, up(110.0))
  expect not finger.is_tremor(up(111.0), 1.0, is_drifting: false)
  expect finger.is_tremor(up(111.0), 1.0, is_drifting: true)
  finger.rest(cross(2), none)
  expect finger.is_tremor(up(111.0), 1.0, is_drifting: false)
}
