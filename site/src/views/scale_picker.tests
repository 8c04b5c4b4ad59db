import test_tabs { BrowserTab, css, open_tab, wait }
import ../helpers { open_head, steps }

with test_tabs

fn count_in_use(tab: BrowserTab) -> List<Text> { tab.texts(css(".counts [aria-pressed=true]")) }

test "the piano's angle offers its two-step counts, and describes the one that's picked" {
  tab = open_head("7/12", 50)
  expect tab.texts(css(".counts button")) == ["2", "3", "5", "7", "8", "9", "10", "11"]
  tab.click("Scale of 5 notes")
  expect count_in_use(tab) == ["5"]
  expect steps(tab) == ["2 large of 300.0¢", "3 small of 200.0¢"]
  expect tab.texts(css("#steps .sum")) == ["(2×3 + 3×2) / 12 = 1 octave"]
  expect tab.texts(css(".piano div")).join(" ") == "C C♯ D E♭ E F F♯ G A♭ A B♭ B C"
  expect tab.name_of(css(".ruler")) == "The steps up from C: small, small, large, small, large"
  expect tab.count(css(`.ruler .step-large[style*="flex-grow: 3"]`)) == 2
  expect tab.count(css(`.ruler .step-small[style*="flex-grow: 2"]`)) == 3
}

test "the nearest scale stands in while the picked one is out of reach" {
  tab = open_head("7/12", 50)
  tab.click("Scale of 7 notes")
  tab.type("Angle", "137500")
  expect count_in_use(tab) == ["8"]
  tab.type("Angle", "210000")
  expect count_in_use(tab) == ["7"]
  tab.type("Seeds", "6")
  expect count_in_use(tab) == ["5"]
}

test "of two stand-ins that are equally near, the smaller is used" {
  tab = open_tab("/?angle=1/12&seeds=20")
  tab.click("Scale of 6 notes")
  tab.type("Angle", "210000")
  expect count_in_use(tab) == ["5"] and tab.texts(css("#scale-size")) == ["5 notes"]
}

test "a nearer scale doesn't stand in until the head has enough seeds for it" {
  tab = open_tab("/?angle=377/987&seeds=12&scale=12")
  expect count_in_use(tab) == ["8"]
  tab.type("Seeds", "13")
  expect count_in_use(tab) == ["13"]
}

test "picking a scale grows the seeds that it needs" {
  tab = open_head("7/12", 1)
  expect tab.is_visible("One seed isn't a scale yet. Pick a count to grow more.")
  tab.click("Scale of 7 notes")
  expect tab.value("Seeds") == "7" and count_in_use(tab) == ["7"]
}

test "an angle with only equal gaps offers nothing, and says why" {
  tab = open_head(each("0/1", "1/2"), 50)
  expect tab.count(css(".counts button, .ruler, .mark")) == 0
  expect tab.has_text(css(".in-use"), "every gap is the same size")
}

test "two steps that are nearly the same are still told apart" {
  tab = open_head("100000/299999", 3)
  expect steps(tab) == ["2 large of 400.001¢", "1 small of 399.997¢"]
}

test "the count in use is scrolled into view when there are hundreds" {
  tab = open_tab("/?angle=1/400&scale=150")
  expect tab.texts(css("#scale-size")) == ["150 notes"]
  row = tab.bounding_box(css(".counts"))
  expect tab.bounding_box("Scale of 150 notes").overlaps(row)
  tab.click("Mavila")
  expect tab.bounding_box("Scale of 7 notes").overlaps(row)
}

test "a stand-in is scrolled into view as seeds are removed" {
  tab = open_tab("/?angle=1/400&scale=150")
  tab.type("Seeds", "20")
  expect tab.bounding_box("Scale of 20 notes").overlaps(tab.bounding_box(css(".counts")))
}

test "the counts can be scrolled during a drift" {
  tab = open_tab("/?angle=1/400&scale=5")
  tab.set_frame_rate(5)
  tab.click("Drift")
  tab.scroll_by(css(".counts"), 2000.0, 0.0)
  wait(1s)
  expect tab.bounding_box("Scale of 55 notes").overlaps(tab.bounding_box(css(".counts")))
}

type Change = few_seeds | many_seeds | angle | preset | drift

test "the count in use is in view after any change, whichever came before it" {
  set_time_limit(120s)
  tab = open_tab("/?angle=1/100&seeds=60&scale=50")
  tab.set_frame_rate(5)
  pairs = Change.all.flat_map(first => Change.all.flat_map(second => [first, second]))
  for change in pairs {
    match change {
      :few_seeds => tab.type("Seeds", "20")
      :many_seeds => tab.type("Seeds", "70")
      :angle => tab.type("Angle", "179000")
      :preset => tab.click("Quarter tones")
      :drift => tab.click("Drift")
    }

    wait(500ms)
    row = tab.bounding_box(css(".counts"))
    expect tab.bounding_box(css(".counts [aria-pressed=true]")).overlaps(row)
  }
}

test "a count that's clicked stays under the pointer, even if it grows the head" {
  tab = open_tab("/?angle=1/100&seeds=22&scale=20")
  for count in ["Scale of 22 notes", "Scale of 24 notes", "Scale of 16 notes"] {
    before = tab.bounding_box(count)
    tab.click(count)
    expect tab.bounding_box(count).x == before.x
  }
}
