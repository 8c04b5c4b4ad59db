import test_tabs { css, open_tab, wait }
import ./helpers { flower, press_flower }

with test_tabs

test "the page fits a phone's width, and all of it fits a laptop's screen" {
  tab = open_tab("/?angle=1/400")
  for part in [".board", "#readout"] {
    box = tab.bounding_box(css(part))
    expect box.y + box.height <= 800.0
  }

  tab.resize(360, 740)
  expect not tab.overflows_horizontally(css("html"))
}

test "all of it fits 1366×768 without scrolling, and the keys stay put with or without a scale" {
  set_time_limit(120s)
  tab = open_tab("/")
  tab.resize(1366, 768)
  board = tab.bounding_box(css(".board"))
  for link in [
    "/?angle=7/12&scale=7&mode=3", "/?angle=1/400&seeds=400&scale=399&mode=399", "/?angle=1/2",
    "/?angle=102113/351427&seeds=265&scale=265",
  ] {
    tab.visit(link)
    expect tab.bounding_box(css(".page")).height <= 768.0
      and tab.bounding_box(css(".board")) == board
  }
}

test "a phone held sideways shows the whole flower at once, and nothing overlaps" {
  tab = open_tab("/")
  for (width, height) in [(844, 390), (844, 320), (568, 320), (667, 375), (932, 430), (800, 513)] {
    tab.resize(width, height)
    box = tab.bounding_box(flower())
    expect box.y >= 0.0 and box.y + box.height <= F64(height)

    // The row of counts juts out of its panel on purpose, to leave room for a focus ring.
    expect not tab.overflows_horizontally(css("html, .panel:not(:has(.counts)), .in-use"))

    // A press is only placed rightly if the picture fills its element.
    expect box.width == box.height and box.height > 0.65 * F64(height)
    parts = tab.bounding_boxes(css(".flower, .masthead > *, .stage > footer > *, .panel"))
    for i, part in parts { expect not parts[..i].any(other => other.overlaps(part)) }
  }
}

// The other tests replace the Speaker. These two use the real one, and fail if Web Audio throws.
test "the synthesizer plays, bends and cuts short more tones than it lets ring" {
  set_time_limit(120s)
  tab = open_tab("/?seeds=100")
  for voice in ["Harp", "Chime", "Organ"] {
    tab.click(voice)
    tab.key_down("0")
    press_flower(tab, -400.0, 0.0)
    tab.point_at(flower(), 400.0, 0.0)
    tab.pointer_up()
    tab.press("right")
    tab.key_up("0")
    wait(1s)
  }

  expect tab.count(css(".lit")) == 0
}

test "random use never breaks the page" {
  set_time_limit(120s)
  open_tab("/?seeds=30").run_random_steps(60)
}
