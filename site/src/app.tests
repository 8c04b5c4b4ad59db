import test_tabs { css, open_tab }

with test_tabs

test "the page fits a phone's width, and all of it fits a laptop's screen" {
  tab = open_tab("/?angle=1/400")
  for part in [".board", "#readout"] {
    box = tab.bounding_box(css(part))
    expect box.y + box.height <= 800.0
  }

  tab.resize(360, 740)
  expect not tab.overflows_horizontally(css("html"))
}
