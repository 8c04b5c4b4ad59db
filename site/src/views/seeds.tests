import test_tabs { BrowserTab, css, open_tab }
import ../helpers { Silent }
import ../sound/speaker { Speaker }

with test_tabs, Speaker = Silent {}

test "each seed is drawn in its direction, and those that share one are joined" {
  tab = open_tab("/")
  expect tab.count(css(".seed")) == 233 and tab.count(css(".spoke")) == 0
  tab.type("Angle", "90000")
  tab.type("Seeds", "9")
  expect tab.count(css(".seed")) == 9 and tab.count(css(".spoke")) == 4
  expect tab.count(css(`.seed[cx="90.6"][cy="0"]`)) == 1
  expect tab.count(css(`.seed[cx="0"][cy="117"]`)) == 1
}

test "the threads give way as soon as there's a spoke" {
  tab = open_tab("/?angle=7/24&seeds=24")
  expect tab.count(css(".thread")) == 7 and tab.count(css(".spoke")) == 0
  tab.type("Seeds", "25")
  expect tab.count(css(".thread")) == 0 and tab.count(css(".spoke")) == 1
}

test "a spoke runs from its first seed to its last" {
  tab = open_tab("/?angle=1/4&seeds=5")
  ends = ["x1", "y1", "x2", "y2"].filter_map(name => tab.attribute(css(".spoke"), name)?.to_float())
  expect ends.map(end => end.round()) == [0.0, -65.0, 0.0, -194.0]
}

// The radius of the first seed, and the width of its spoke.
fn first_sizes(tab: BrowserTab) -> List<F64> {
  [(".spoke + .seed", "r"), ("line:first-of-type", "stroke-width")].filter_map(
    ((shape, name)) => tab.attribute(css(shape), name)?.to_float()?.round_to(1)
  )
}

test "a crowded head has full-sized seeds, and its spokes are faint until they're played" {
  tab = open_tab("/?angle=55/144&seeds=233")
  expect tab.count(css(".spoke.faint")) == 89 and first_sizes(tab) == [13.8, 3.6]
  tab.key_down("a")
  expect tab.count(css(".spoke.faint")) == 88 and first_sizes(tab) == [13.8, 9.5]
  expect tab.count(css(".spoke.lit")) == 1
}

test "the piano's spokes are bold, however many seeds they have" {
  (seeds, size) = each((13, 33.4), (233, 9.5), (400, 7.3))
  tab = open_tab("/?angle=7/12&seeds={seeds}")
  expect tab.count(css(".spoke.faint")) == 0 and first_sizes(tab) == [size, size]
}

test "the home seed is marked, straight above the center" {
  tab = open_tab("/?angle=7/12&seeds=24&scale=7")
  expect tab.attribute(css(".home"), "transform") == "translate(0 -35.5)"
  tab.press("]")
  expect tab.attribute(css(".home"), "transform") == "translate(0 -61.5)"
  expect tab.count(css(`.seed.in-scale[cx="0"][cy="-61.5"]`)) == 1
}
