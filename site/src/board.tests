import test_tabs { BoundingBox, css, open_tab }
import ./tests/helpers/player { dial }

with test_tabs

test "the first cottage shows its two thermometers, and nothing else of its solution" {
  tab = open_tab("/")
  expect tab.texts(css(".dial .letter")).join("") == "ABCDEFGHJKL"
  expect tab.texts(css(".dial .figure")).join(" ") == "? ? ? ? ? ? ? 20° ? ? 55°"
  expect tab.texts(css(".dial.metered .letter")) == ["H", "L"]
  expect tab.texts(css(".dial.inlet .letter")) == ["A", "B", "C", "D"]
}

test "each pipe is drawn between the right nodes, at the right width" {
  tab = open_tab("/")
  (a, b, c, d) = ("84 142", "208 142", "332 142", "456 142")
  (e, f, g) = ("146 232", "270 232", "394 232")
  (h, j, k, l) = ("84 322", "208 322", "332 322", "456 322")
  for (from, to) in [(a, e), (b, f)] {
    expect tab.count(css(".pipe-wide .outline[d='M{from}L{to}']")) == 1
  }

  for (from, to) in [
    (b, e),
    (c, f),
    (c, g),
    (d, g),
    (a, h),
    (e, h),
    (b, j),
    (f, j),
    (c, k),
    (g, k),
    (g, l),
    (d, l),
  ] {
    expect tab.count(css(".pipe-narrow .outline[d='M{from}L{to}']")) == 1
  }

  expect tab.count(css(".board .pipe")) == 14
}

test "each bather feels the water that really reaches them" {
  tab = open_tab("/")

  // The showers run at 20°, 60°, 25° and 55°.
  expect tab.texts(css(".shower .caption")) == ["under 40°", "over 40°", "under 40°", "over 40°"]
  expect tab.texts(css(".shower .cry")) == ["Brr!", "Ow!", "Brr!", "Ow!"]
  expect tab.count(css("[aria-label='The bather under J is scalded']")) == 1
}

fn middle(box: BoundingBox) -> F64 { box.x + box.width / 2.0 }

test "a pipe ends at its own dials, and a bather stands under their own junction" {
  set_time_limit(120s)
  tab = open_tab("/")
  tab.resize(each(1280, 375), 800)
  (top, bottom) = (tab.bounding_box(dial("B")), tab.bounding_box(dial("J")))
  diagonal = tab.bounding_box(css(".pipe:has(.outline[d^='M270'][d*='L208'])"))
  tub = tab.bounding_box(css("[aria-label^='The bather under J'] rect.enamel"))
  feed = tab.bounding_box(dial("F"))
  expect (middle(top) - middle(bottom)).abs() < 1.0 and top.y < feed.y < bottom.y
  expect (middle(diagonal) - (middle(feed) + middle(bottom)) / 2.0).abs() < 1.0
  expect (2.0 * diagonal.y + diagonal.height - (feed.y + bottom.y + bottom.height)).abs() < 2.0
  expect (middle(tub) - middle(bottom)).abs() < 1.0
}
