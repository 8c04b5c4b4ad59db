// A finger, or the mouse, that's down on the seeds or the petals, and which of its moves count.
//
// No finger is quite still, and its next tremor would sound whichever key had come beneath it. So
// once the head has turned under it, and all through a drift, it counts as still until it's more
// than six pixels from where it was.
import ./disc { Disc }
import ./point { Point }
import ./scale { Scale }
import ./stroke { Spot }

// A finger that stays within two pixels of one spot, across and down, never goes this far.
const tremor_pixels = 6.0

// A finger rests when the head turns under it. Once it really moves, it slides in silence until it
// leaves what the turn brought beneath it, and then it's strumming again.
type Phase = strumming | resting | sliding

// `spot` is where it last counted as being, so the small moves of a slow stroke add up.
pub type Finger { pub readonly spot: Spot, phase: Phase }

pub fn Finger.new(spot: Spot) -> Finger { Finger { spot, phase: :strumming } }

// Takes the head and the scale as they are after a turn.
pub fn Finger.rest(edit self, disc: Disc, scale: Scale?) {
  @spot = stroke.spot_at(disc, scale, @spot.at)
  @phase = :resting
}

// Whether a move is too small to count. `pixel` is how long a pixel of the screen is in the
// flower's picture.
pub fn Finger.is_tremor(self, to: Point, pixel: F64, is_drifting: Bool) -> Bool {
  (@phase == :resting or is_drifting) and @spot.at.distance_to(to) <= tremor_pixels * pixel
}

// Makes a move that counts, and returns the spots that it strums, in order.
pub fn Finger.move(edit self, disc: Disc, scale: Scale?, to: Point) -> List<Spot> {
  from = @spot
  spots = stroke.spots_along(disc, scale, from, to)
  @spot = spots.last() else from
  if @phase == :strumming { return spots }

  left_at = spots.find_where(spot => not spot.is_like(from))
  @phase = if left_at is none { :sliding } else { :strumming }
  spots[(left_at else spots.size)..]
}
