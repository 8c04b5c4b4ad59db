import test_tabs { css, open_tab }

with test_tabs

test "each seed is drawn in its direction, and those that share one are joined" {
  tab = open_tab("/")
  expect tab.count(css(".seed")) == 233 and tab.count(css(".spoke")) == 0
  tab.type("Angle", "90000")
  tab.type("Seeds", "9")
  expect tab.count(css(".seed")) == 9 and tab.count(css(".spoke")) == 4
  expect tab.count(css(`.seed[cx="90.6"][cy="0"]`)) == 1
  expect tab.count(css(`.seed[cx="0"][cy="117"]`)) == 1
}

test "the threads give way as soon as there's a spoke" {
  tab = open_tab("/?angle=7/24&seeds=24")
  expect tab.count(css(".thread")) == 7 and tab.count(css(".spoke")) == 0
  tab.type("Seeds", "25")
  expect tab.count(css(".thread")) == 0 and tab.count(css(".spoke")) == 1
}

test "a spoke runs from its first seed to its last" {
  tab = open_tab("/?angle=1/4&seeds=5")
  ends = ["x1", "y1", "x2", "y2"].filter_map(name => tab.attribute(css(".spoke"), name)?.to_float())
  expect ends.map(end => end.round()) == [0.0, -65.0, 0.0, -194.0]
}
