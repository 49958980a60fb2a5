import test_tabs { BoundingBox, css, open_tab }
import ../rules/town { Shop }

with test_tabs

test "no wall runs behind the zoom buttons" {
  tab = open_tab("/")
  (width, height) = each((1280, 720), (1440, 900))
  tab.resize(width, height)
  for name in ["Zoom in", "Zoom out", "Show all"] {
    button = tab.bounding_box(name)
    expect tab.bounding_boxes(css(".ledge"))
      .all(wall => not wall.overlaps(BoundingBox { ..button, y: 200.0, height: 700.0 }))
  }
}

test "the slush reflects the three signs that face us, from wall to wall" {
  tab = open_tab("/")
  for shop in [Shop.noodles, :pharmacy, :dance] {
    expect tab.count(css("#reflections stop[stop-color='{shop.neon}']")) == 2
  }

  sheen = css("[mask='url(#wet)'] [fill='url(#reflections)']")
  expect (tab.attribute(sheen, "width"), tab.attribute(sheen, "height")) == ("4800", "3200")
}
