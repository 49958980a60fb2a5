import test_tabs { css, open_tab }
import ../helpers { click_snow, headline }

with test_tabs

test "the tape shows that Ada's detour pays only if its middle was trodden" {
  tab = open_tab("/")
  tab.click("Tape")
  for (x, y) in [(6, 0), (12, 13), (29, 15), (35, 28)] { tab.click("Peg {x} across, {y} down") }
  expect headline(tab) == "This way feels like 45.8 paces. Straight over fresh snow is 40.3."
  tab.click(css(".reading b", text: "17.1"))
  expect tab.texts(css(".reading b")) == ["14.7", "8.6", "14.1"]
  expect headline(tab) == "This way feels like 37.3 paces. Straight over fresh snow is 40.3."
  expect tab.value("Ada from") == ""

  tab.click("Peg 35 across, 28 down")
  expect tab.texts(css(".reading span")) == ["fresh", "trodden"]
  tab.click("Start again")
  expect tab.count(css(".reading")) == 0
}

test "the tape can be pegged in open snow, even zoomed in, but not on a roof" {
  tab = open_tab("/")
  tab.click("Tape")
  click_snow(tab, -4.0, 25.0)
  click_snow(tab, 20.0, 11.0)
  tab.click("Zoom in")
  click_snow(tab, 26.0, 19.0)
  expect tab.texts(css(".reading b")) == ["10.0"]
  tab.click("Night 2")
  expect tab.count(css(".reading, .landmark")) == 0
}

test "dragging the picture doesn't peg the tape" {
  tab = open_tab("/")
  tab.click("Tape")
  tab.click("Peg 6 across, 0 down")
  tab.click("Zoom in")
  tab.point_at(css(".zoomable-frame"), 300.0, 150.0)
  tab.pointer_down()
  tab.point_at(css(".zoomable-frame"), 380.0, 190.0)
  tab.pointer_up()
  expect tab.count(css(".reading")) == 0
}
