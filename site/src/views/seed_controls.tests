import test_tabs { css, open_tab }

with test_tabs

test "the summary counts the keys and their step sizes" {
  tab = open_tab("/")
  tab.type("Angle", "210000")
  for (seeds, summary) in [
    ("1", "1 key, with one step size"),
    ("6", "6 keys, with three step sizes"),
    ("7", "7 keys, with two step sizes"),
    ("12", "12 keys, with one step size"),
    ("400", "Merged into 12 keys, with one step size"),
  ] {
    tab.type("Seeds", seeds)
    expect tab.texts(css("#seed-count, #head-summary")) == [seeds, summary]
  }
}

test "the slider has a mark at each two-step count" {
  tab = open_tab("/")
  expect tab.count(css(".mark")) == 12

  // The last is at 377 seeds, which is 376 of the slider's 399 steps.
  expect tab.count(css(`.mark:last-child[style*="94.24%"]`)) == 1
}
