import test_tabs { BoundingBox, BrowserTab, css, open_blank_tab, open_tab, wait }
import ../helpers { click_quickly, click_snow, give_doors, headline, totals, walk_out, write_rows }
import ../rules/calendar { story_for }

with test_tabs

type Gesture = double_click | double_tap | drag | pinch

// The points are in open snow, in hundredths of a pace. A hand never lands in quite the same place
// twice.
fn look_closer(tab: BrowserTab, gesture: Gesture) {
  snow = css(".marks")
  match gesture {
    :double_click => for x in [3300.0, 3320.0] {
      tab.point_at(snow, x, 900.0)
      tab.pointer_down()
      tab.pointer_up()
      wait(150ms)
    }
    :double_tap => for x in [3300.0, 3320.0] {
      tab.finger_down(snow, x, 900.0)
      tab.finger_up()
      wait(150ms)
    }
    :drag => {
      tab.click("Zoom in")
      wait(1s)
      tab.point_at(snow, 2600.0, 900.0)
      tab.pointer_down()
      tab.point_at(snow, 3000.0, 1100.0)
      tab.pointer_up()
    }
    :pinch => {
      tab.finger_down(snow, 3000.0, 900.0)
      tab.finger_down(snow, 3400.0, 900.0, finger: 2)
      tab.finger_move(snow, 3800.0, 900.0, finger: 2)
      tab.finger_up(finger: 2)
      tab.finger_up()
    }
  }

  wait(1s)
}

fn players_work(tab: BrowserTab) -> (Text?, Int, Text?) {
  (tab.stored(:local, "casebook"), tab.count(css(".footprints")), tab.attribute(css(".tape"), "d"))
}

test "no way of looking closer changes the notes, the replay or the tape" {
  set_time_limit(2m)
  tab = open_blank_tab()
  tab.add_touch_screen()
  tab.visit("/")
  tab.click("Night 7")
  tab.click("Park it")
  give_doors(tab, "Ada", "Diner", "Tailor")
  if each(false, true) {
    walk_out(tab)
  } else {
    tab.click("Tape")
    tab.click("Peg 8 across, 0 down")
  }

  before = players_work(tab)
  look_closer(tab, each(Gesture.all))
  expect tab.is_enabled("Zoom out")
  expect players_work(tab) == before
}

test "quick clicks in different places are all pegged, in order" {
  tab = open_tab("/")
  tab.click("Tape")
  for (x, y) in [(20.0, 5.0), (30.0, 5.0), (30.0, 10.0)] { click_quickly(tab, x, y) }
  wait(1s)
  expect tab.texts(css(".reading b")) == ["10.0", "5.0"]
}

test "a click that's still waiting doesn't park the van on another night, or in place of a peg" {
  tab = open_tab("/")
  tab.click("Night 7")
  next = each("Night 9", "Tape")
  if next == "Tape" { tab.click("Tape") }
  click_quickly(tab, 33.0, 9.0)
  tab.click(next)
  wait(1s)
  expect tab.count(css(".van")) == 0
}

test "a click on the snow is pegged before a ring or a button that's pressed just after it" {
  tab = open_tab("/")
  tab.resize(1600, 1200)
  tab.click("Tape")
  tab.click("Peg 6 across, 0 down")
  click_quickly(tab, 20.0, 8.0)
  wait(200ms)
  tab.click("Peg 35 across, 28 down")
  wait(1s)
  expect totals(tab) == ["41.1", "40.3"]

  for target in ["Start again", "Peg 6 across, 0 down", "Peg 35 across, 28 down"] {
    tab.click(target)
  }

  click_quickly(tab, 40.0, 22.0)
  wait(200ms)
  tab.click("Keep this way")
  wait(1s)
  expect tab.texts(css(".way")) == ["Kept: 48.1 paces."]
  expect tab.attribute(css(".tape"), "d") == ""
}

fn open_night_seven() -> BrowserTab {
  tab = open_tab("/")
  tab.click("Night 7")
  write_rows(tab, [
    "Bruno: Billiards to Arcade",
    "Celeste: Tailor to Garage",
    "Ada: Diner to Tailor",
    "Dov: Arcade to Radio Shop",
  ])
  tab
}

test "a van that's parked just before the walk is there for it" {
  set_time_limit(2m)
  tab = open_night_seven()
  click_quickly(tab, 24.0, 18.0)
  wait(200ms)

  // A screen reader can press a button with no pointer or key before it.
  if each(false, true) { tab.fire_event("Walk it out", "click") } else { tab.click("Walk it out") }
  wait(10s)
  expect tab.texts(css(".stamp small")) == ["1 walk, 0 hints"]
}

test "a click that's still waiting parks the van before the page is reloaded" {
  tab = open_tab("/")
  tab.click("Night 7")
  click_quickly(tab, 24.0, 18.0)
  tab.reload()
  expect tab.texts(css(".van-row span")) == ["24 across, 18 down"]
}

test "a key that's held down through a double click doesn't make its first half count" {
  tab = open_tab("/")
  tab.click("Night 7")
  tab.key_down("a")
  click_quickly(tab, 33.0, 9.0)
  tab.key_repeat("a")
  click_quickly(tab, 33.0, 9.0)
  wait(1s)
  expect tab.is_enabled("Zoom out") and tab.count(css(".van")) == 0
}

test "a click on the snow leaves a solved night's van and its ending alone" {
  set_time_limit(2m)
  tab = open_night_seven()
  click_snow(tab, 24.0, 18.0)
  walk_out(tab)
  click_snow(tab, 10.0, 8.0)
  expect tab.texts(css(".van-row span")) == ["24 across, 18 down"]
  expect headline(tab) == "That's just how it happened." and tab.is_visible(story_for(7).ending)
}

// `press` goes by where a control is, as a hand does, even if it's disabled until the click counts.
type Move =
  | press(Text)
  | key(Text)
  | choose(Text, Text)
  | drag_row
  | look(Gesture)
  | click_elsewhere

fn make(tab: BrowserTab, move: Move) {
  match move {
    :press(target) => {
      BoundingBox { x, y, width, height } = tab.bounding_box(target)
      tab.point_at(css("html"), x + width / 2.0, y + height / 2.0)
      tab.pointer_down()
      tab.pointer_up()
    }
    :key(target) => tab.press_in(target, "enter")
    :choose(target, option) => tab.type(target, option)
    :drag_row => tab.drag("Move Celeste", "Move Ada")
    :look(gesture) => look_closer(tab, gesture)
    :click_elsewhere => click_quickly(tab, 30.0, 4.0)
  }
}

// What comes of a click on Ada's trail and then a move, with this long between them.
fn outcome(presses: [Str], move: Move, pause: Duration) -> (Text?, Text?, Text) {
  tab = open_tab("/", browser: "after {pause}")
  tab.click("Night 7")
  give_doors(tab, "Ada", "Diner", "Billiards")
  for target in presses { tab.click(target) }
  if presses.has("Tape") { tab.type("Measure as", "Celeste") }
  click_quickly(tab, 24.0, 27.7)
  wait(pause)
  make(tab, move)
  wait(2s)
  (tab.stored(:local, "casebook"), tab.attribute(css(".tape"), "d"), tab.screen())
}

fn expect_same_at_any_speed(presses: [Str], move: Move) {
  expect outcome(presses, move, 0ms) == outcome(presses, move, 1s)
}

test "whatever follows a click that parks the van, it comes to the same however quickly" {
  set_time_limit(5m)
  expect_same_at_any_speed(
    ["Park it"],
    each(
      Move.press("Walk it out"),
      :key("Walk it out"),
      :press("Hint"),
      :press("Tape"),
      :press("Move the van left"),
      :press("Night 9"),
      :choose("More nights", "Night 12"),
      :look(:double_click),
      :look(:double_tap),
      :look(:drag),
      :look(:pinch),
      :click_elsewhere,
    ),
  )
}

test "whatever follows a click that pegs the tape, it comes to the same however quickly" {
  set_time_limit(5m)
  expect_same_at_any_speed(
    ["Tape", "Peg 8 across, 0 down"],
    each(
      Move.press("Peg 23 across, 0 down"),
      :key("Peg 23 across, 0 down"),
      :press("Move the newest peg up"),
      :press("Keep this way"),
      :press("Start again"),
      :press("Ada's trail"),
      :press("Zoom in"),
      :choose("Measure as", "Nobody"),
      :choose("Ada to", "Tailor"),
      :drag_row,
    ),
  )
}

test "an arrow moves the very first peg, however quickly it's pressed" {
  set_time_limit(2m)
  expect_same_at_any_speed(["Tape"], :press("Move the newest peg up"))
}
