// The tuning is kept in the page's address, so that it lasts through a reload and can be shared.
import router
import ../rules/angle { Angle }
import ../rules/head { SeedCount }
import ../rules/mode { Mode }
import ../rules/preset { Preset }
import ../rules/typed_angle

const usual_seed_count = 233

// It has the scale and the mode that were picked, even while others stand in for them.
pub data Setting { angle: Angle, seed_count: SeedCount, picked_size: SeedCount, picked_mode: Mode }

// Anything that's missing or makes no sense is as it is in a real sunflower.
pub fn setting() -> Setting {
  Setting {
    angle: typed_angle.parse(router.query("angle") else "") catch _ { Preset.sunflower.angle() },
    seed_count: count_named("seeds") else usual_seed_count,
    picked_size: count_named("scale") else Preset.sunflower.size,
    picked_mode: count_named("mode") else 1,
  }
}

fn count_named(name: Str) -> SeedCount? { SeedCount.of(try router.query(name)?.to_int()) }

pub fn show(latest: Setting) {
  Setting { angle, seed_count, picked_size, picked_mode } = latest

  // Mode 1 is left out, even if the page was opened with it, or with nonsense that's read as 1.
  if latest == setting() and (picked_mode > 1 or router.query("mode") is none) { return }
  (share, parts) = (angle.share, angle.parts)
  if picked_mode > 1 {
    router.replace(
      "?angle={share}/{parts}&seeds={seed_count}&scale={picked_size}&mode={picked_mode}"
    )
  } else {
    router.replace("?angle={share}/{parts}&seeds={seed_count}&scale={picked_size}")
  }
}
