// The tuning is kept in the page's address, so that it lasts through a reload and can be shared.
import router
import ../rules/angle { Angle }
import ../rules/head { SeedCount }
import ../rules/preset { Preset }

const usual_seed_count = 233

pub data Setting { angle: Angle, seed_count: SeedCount, scale_size: SeedCount }

// Anything that's missing or makes no sense is as it is in a real sunflower.
pub fn setting() -> Setting {
  Setting {
    angle: Angle.parse(router.query("angle") else "") catch _ { Preset.sunflower.angle() },
    seed_count: count_named("seeds") else usual_seed_count,
    scale_size: count_named("scale") else Preset.sunflower.size,
  }
}

fn count_named(name: Str) -> SeedCount? { SeedCount.of(try router.query(name)?.to_int()) }

pub fn show(wanted: Setting) {
  if wanted == setting() { return }
  Setting { angle, seed_count, scale_size } = wanted
  router.replace("?angle={angle.share}/{angle.parts}&seeds={seed_count}&scale={scale_size}")
}
