import test_tabs { css, open_tab }

with test_tabs

test "the first cottage shows its two thermometers, and nothing else of its solution" {
  tab = open_tab("/")
  expect tab.texts(css(".dial .letter")).join("") == "ABCDEFGHJKL"
  expect tab.texts(css(".dial .figure")).join(" ") == "? ? ? ? ? ? ? 20° ? ? 55°"
  expect tab.texts(css(".dial.metered .letter")) == ["H", "L"]
  expect tab.texts(css(".dial.inlet .letter")) == ["A", "B", "C", "D"]
}

test "each pipe is drawn between the right nodes, at the right width" {
  tab = open_tab("/")
  (a, b, c, d) = ("84 142", "208 142", "332 142", "456 142")
  (e, f, g) = ("146 232", "270 232", "394 232")
  (h, j, k, l) = ("84 322", "208 322", "332 322", "456 322")
  for (from, to) in [(a, e), (b, f)] {
    expect tab.count(css(".pipe-wide .outline[d='M{from}L{to}']")) == 1
  }

  for (from, to) in [
    (b, e),
    (c, f),
    (c, g),
    (d, g),
    (a, h),
    (e, h),
    (b, j),
    (f, j),
    (c, k),
    (g, k),
    (g, l),
    (d, l),
  ] {
    expect tab.count(css(".pipe-narrow .outline[d='M{from}L{to}']")) == 1
  }

  expect tab.count(css(".board .pipe")) == 14
}

test "each bather feels the water that really reaches them" {
  tab = open_tab("/")

  // The showers run at 20°, 60°, 25° and 55°.
  expect tab.texts(css(".shower .caption")) == ["under 40°", "over 40°", "under 40°", "over 40°"]
  expect tab.texts(css(".shower .cry")) == ["Brr!", "Ow!", "Brr!", "Ow!"]
  expect tab.count(css("[aria-label='The bather under J is scalded']")) == 1
}
