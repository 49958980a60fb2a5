import test_tabs { css, open_tab, wait }
import ../helpers { click_snow }

with test_tabs

test "a click on the snow parks the van, but only on a night that has one" {
  tab = open_tab("/")
  tab.click("Metro door")
  click_snow(tab, 26.4, 7.5)
  expect tab.count(css(".van")) == 0 and tab.value("Ada from") == "metro"
  tab.click("Night 7")
  click_snow(tab, 26.4, 7.5)
  expect tab.is_visible("26 across, 8 down")
  expect tab.attribute(css(".van .elbow-room"), "d") == "M2150 550L3050 550L3050 1050L2150 1050Z"
}

test "the van can be nudged as far as the edge, and no further" {
  tab = open_tab("/")
  tab.click("Night 7")
  tab.click("Park it")
  tab.click("Move the van right")
  for _ in 0..6 { tab.click("Move the van up") }
  expect tab.is_visible("24 across, 6 down")
}

test "zooming in by a double click leaves the van where it was parked" {
  tab = open_tab("/")
  tab.click("Night 7")
  click_snow(tab, 24.0, 18.0)
  wait(1s)
  tab.point_at(css(".marks"), 900.0, 600.0)
  tab.double_click(css(".marks"))
  wait(1s)
  expect tab.is_enabled("Zoom out")
  expect tab.texts(css(".van-row span")) == ["24 across, 18 down"]
}
