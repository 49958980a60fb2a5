import test_tabs { BrowserTab, css, open_tab, wait }
import ../helpers { ask_until, click_snow, desk, give_doors, totals, write_rows }
import ../rules/calendar { story_for }
import ../rules/evening { play }
import ../rules/geometry { legs_of }
import ../rules/people { Person }

with test_tabs

fn peg_all(tab: BrowserTab, places: [(Int, Int)]) {
  for (x, y) in places { tab.click("Peg {x} across, {y} down") }
}

// How many hops and near misses are marked.
fn badges(tab: BrowserTab, which: Str) -> (Int, Int) {
  (tab.count(css(".hop{which}")), tab.count(css(".near_miss{which}")))
}

fn drawn(tab: BrowserTab) -> List<Text> {
  Person.all
    .map(who => copy who.name)
    .filter(name => tab.count(css(".laid[data-walker={name}]")) > 0)
}

fn labels(tab: BrowserTab) -> Text { tab.texts(css(".reading > *")).join(", ") }

test "the tape shows that Ada's detour pays only if its middle was trodden" {
  tab = open_tab("/")
  tab.click("Tape")
  peg_all(tab, [(6, 0), (12, 13), (29, 15), (35, 28)])
  expect desk(tab) == ["The straight way is easier.", "Tape: 45.8 paces.", "Straight: 40.3 paces."]
  tab.click(css(".reading b", text: "17.1"))
  expect tab.texts(css(".reading b")) == ["14.7", "8.6", "14.1"]
  expect desk(tab) == ["The tape's way is easier.", "Tape: 37.3 paces.", "Straight: 40.3 paces."]
  expect tab.value("Ada from") == ""

  tab.click("Peg 35 across, 28 down")
  expect tab.texts(css(".reading span")) == ["fresh", "trodden"]
  tab.click("Start again")
  expect tab.count(css(".reading")) == 0
}

test "one leg of a straight way can be supposed trodden, but only for Nobody" {
  tab = open_tab("/")
  tab.click("Tape")
  peg_all(tab, [(0, 12), (12, 13), (29, 15), (44, 17)])
  tie: List<Text> = [
    "The tape's way ties with the straight way.",
    "Tape: 44.3 paces.",
    "Straight: 44.3 paces.",
  ]
  expect desk(tab) == tie
  tab.click(css(".reading b", text: "17.1"))
  expect labels(tab) == "12.1, fresh, 8.6, trodden, 15.1, fresh"
  expect desk(tab) == ["The tape's way is easier.", "Tape: 35.7 paces.", "Straight: 44.3 paces."]
  tab.type("Measure as", "Ada")
  expect desk(tab) == tie
}

test "the tape can be pegged in open snow, even zoomed in, but not on a roof" {
  tab = open_tab("/")

  // A click lands on a whole pixel. In this window, a pace is exactly 20 of them.
  tab.resize(1600, 1200)
  tab.click("Tape")
  click_snow(tab, -4.0, 25.0)
  click_snow(tab, 20.0, 11.0)
  tab.click("Zoom in")
  click_snow(tab, 26.0, 19.0)
  expect tab.texts(css(".reading b")) == ["10.0"]
  tab.click("Night 2")
  expect tab.count(css(".reading, .landmark")) == 0
}

test "dragging the picture doesn't peg the tape" {
  tab = open_tab("/")
  tab.click("Tape")
  tab.click("Peg 6 across, 0 down")
  tab.click("Zoom in")
  tab.point_at(css(".zoomable-frame"), 300.0, 150.0)
  tab.pointer_down()
  tab.point_at(css(".zoomable-frame"), 380.0, 190.0)
  tab.pointer_up()
  expect tab.count(css(".reading")) == 0
}

test "a person finds the snow that the notebook gives them, and not the picture's" {
  tab = open_tab("/")
  write_rows(tab, ["Bruno: Metro to Laundry"])
  tab.click("Tape")
  expect tab.texts(css(".walker option")) == ["Nobody", "Ada", "Bruno"]
  expect tab.value("Measure as") == ""
  tab.type("Measure as", "Ada")
  peg_all(tab, [(6, 0), (12, 13), (29, 15), (35, 28)])
  following: List<Text> = [
    "The tape's way is easier.",
    "Tape: 37.3 paces.",
    "Straight: 40.3 paces.",
  ]
  expect desk(tab) == following
  expect labels(tab) == "14.7, fresh, 8.6, trodden, 14.1, fresh"
  expect tab.count(css("button.reading")) == 0

  tab.drag("Move Ada", "Move Bruno")
  wait(1s)
  alone: List<Text> = ["The straight way is easier.", "Tape: 45.8 paces.", "Straight: 40.3 paces."]
  expect desk(tab) == alone
  tab.drag("Move Bruno", "Move Ada")
  wait(1s)
  expect desk(tab) == following
  give_doors(tab, "Bruno", "Metro", "Dance Hall")
  expect desk(tab) == alone
}

fn measure_as_pip() -> BrowserTab {
  tab = open_tab("/")
  tab.click("Night 4")
  write_rows(tab, ["Dov: Florist to Baths", "Celeste: Café to Hotel"])
  tab.click("Tape")
  tab.type("Measure as", "Pip")
  tab
}

test "Pip counts her hops and near misses, and Nobody has none" {
  tab = measure_as_pip()
  peg_all(tab, [(7, 0), (19, 9), (44, 11)])
  expect labels(tab) == "35.7, fresh, 1 hop, 25.0, fresh"
  expect desk(tab) == [
    "The tape's way is easier.",
    "Tape: 60.6 paces, with 1 hop.",
    "Straight: 98.6 paces, with 2 hops and 1 near miss.",
  ]

  expect (badges(tab, ":not(.rival)"), badges(tab, ".rival")) == ((1, 0), (2, 1))
  expect tab.attribute(css(".hop:not(.rival)"), "transform") == "translate(1713 838)"

  tab.click("Celeste's trail")
  expect totals(tab) == ["60.6", "58.6"] and drawn(tab) == ["dov"]
  tab.click("Celeste's trail")
  tab.click("Dov's trail")
  expect totals(tab) == ["60.6", "78.6"] and drawn(tab) == ["celeste"]

  tab.type("Measure as", "Nobody")
  expect tab.count(css(".laid, .outline, .upset, .tick")) == 0
  expect desk(tab) == ["The straight way is easier.", "Tape: 40.6 paces.", "Straight: 38.6 paces."]
}

test "Pip may peg a crossing on her way, but can't turn there" {
  tab = measure_as_pip()
  peg_all(tab, [(7, 0), (17, 8), (19, 9), (44, 11)])
  expect desk(tab)[1] == "Tape: 60.6 paces, with 1 hop."
  expect tab.texts(css(".reading em")) == ["1 hop"]
  tab.click("Start again")
  peg_all(tab, [(7, 0), (17, 8), (21, 0)])
  expect desk(tab)[..2]
    == ["The tape's way can't be walked.", "Tape: no total, since it turns in shunned prints."]
  expect labels(tab) == "it turns in shunned prints, it turns in shunned prints"
}

test "the desk gives a turn in shunned prints as its reason, even after a turn against a wall" {
  tab = measure_as_pip()
  peg_all(tab, [(44, 11), (7, 0), (17, 8), (21, 0)])
  expect labels(tab)
    == "it turns against a wall, it turns against a wall, it turns in shunned prints"
  expect desk(tab)[1] == "Tape: no total, since it turns in shunned prints."
}

test "Pip can't turn against a wall, so she had no easier way on night 11" {
  tab = open_tab("/")
  tab.type("More nights", "Night 11")
  write_rows(tab, [
    "Bruno: Arcade to Tailor",
    "Celeste: Fish Bar to Tailor",
    "Ada: Arcade to Radio Shop",
    "Pip: Garage to Jazz Club",
  ])
  tab.click("Tape")
  tab.type("Measure as", "Pip")
  peg_all(tab, [(0, 10), (23, 0)])
  for _ in 0..8 { tab.click("Move the newest peg left") }
  peg_all(tab, [(37, 0)])
  expect tab.attribute(css(".tape"), "d") == "M0 1000L1900 0L3700 0"
  expect desk(tab)[1] == "Tape: no total, since it turns against a wall."
  expect labels(tab) == "it turns against a wall, it turns against a wall"
  tab.click("Start again")
  peg_all(tab, [(0, 10), (25, 9), (37, 0)])
  expect totals(tab)[0] == "80.3"
}

test "Ada can turn against a wall only on a trail, and Nobody can anywhere" {
  tab = open_tab("/")
  write_rows(tab, ["Bruno: Metro to Laundry", "Ada: Noodle Bar to Record Shop"])
  tab.click("Tape")
  tab.type("Measure as", "Ada")
  peg_all(tab, [(22, 0), (0, 12), (44, 17)])
  expect desk(tab)[1] == "Tape: 47.2 paces."
  tab.click("Bruno's trail")
  expect desk(tab)[..2]
    == ["The tape's way can't be walked.", "Tape: no total, since it turns against a wall."]
  tab.type("Measure as", "Nobody")
  expect desk(tab)[1] == "Tape: 69.3 paces."
}

test "even Nobody can't measure through the fountain" {
  tab = open_tab("/")
  tab.click("Night 3")
  tab.click("Tape")
  peg_all(tab, [(0, 16), (44, 11)])
  expect labels(tab) == "the fountain is in the way"
  expect desk(tab)[..2]
    == ["Neither way can be walked.", "Tape: no total, since the fountain is in the way."]
}

// Dov and Celeste have four doors, and she bends twice, to join his trail and to leave it.
test "each place that would be a near miss is outlined, but for the doors at the tape's ends" {
  tab = measure_as_pip()
  expect drawn(tab) == ["celeste", "dov"]
  expect tab.attribute(css(".laid[data-walker=dov] .trail"), "d") == "M3600 0L0 1600"
  expect tab.attribute(css(".laid[data-walker=dov]"), "color") == Person.dov.color
  hotel = css(".outline[d^='M1977 -300L2223 -300L2400 -123']")
  expect (tab.count(css(".outline")), tab.count(hotel)) == (6, 1)
  peg_all(tab, [(7, 0), (21, 0)])
  expect (tab.count(css(".outline")), tab.count(hotel)) == (5, 0)
  expect totals(tab)[0] == "14.0"
  peg_all(tab, [(36, 0)])
  expect (tab.count(css(".outline")), tab.count(hotel)) == (5, 1)
  expect desk(tab)[1] == "Tape: 49.0 paces, with 1 near miss."
}

test "unticking the van removes only the obstacle, until the tape is put away" {
  tab = open_tab("/")
  tab.click("Night 7")
  tab.click("Tape")
  expect tab.count(css(".tick")) == 0
  tab.click("Park it")
  for nudge in ["right", "down", "down"] { tab.click("Move the van {nudge}") }
  peg_all(tab, [(37, 28), (28, 15), (8, 0)])
  expect desk(tab) == [
    "The straight way can't be walked.",
    "Tape: 40.8 paces.",
    "Straight: no total, since the van is in the way.",
  ]

  tab.click("The van")
  expect totals(tab) == ["40.8", "40.3"] and tab.is_visible("24 across, 18 down")
  tab.click("Tape")
  tab.click("Tape")
  expect tab.count(css(".reading")) == 0 and tab.attribute(css(".tape"), "d") == ""
  expect tab.is_checked("The van")
}

test "a kept way stays drawn, and is compared in place of the straight one" {
  tab = open_tab("/")
  tab.click("Tape")
  expect tab.is_disabled("Keep this way") and not tab.is_visible("Keep the dashed way")
  peg_all(tab, [(6, 0), (12, 13), (29, 15), (35, 28)])
  tab.click(css(".reading b", text: "17.1"))
  tab.click("Keep this way")
  expect tab.attribute(css(".kept"), "d") == "M600 0L1200 1336L2900 1529L3500 2800"
  expect desk(tab) == ["Peg another way, to compare with the kept one.", "Kept: 37.3 paces."]
  peg_all(tab, [(6, 0), (12, 13), (35, 28)])
  expect desk(tab) == ["The kept way is easier.", "Tape: 41.9 paces.", "Kept: 37.3 paces."]

  // What was supposed by hand is only for Nobody.
  tab.type("Measure as", "Ada")
  expect totals(tab) == ["41.9", "45.8"]
  tab.click("Keep this way")
  expect tab.attribute(css(".kept"), "d") == "M600 0L1200 1336L3500 2800"
  peg_all(tab, [(6, 0), (35, 28)])
  tab.click("Start again")
  expect tab.count(css(".kept, .reading, .way")) == 0 and tab.value("Measure as") == "ada"
}

test "the tape gives a hint's figures, with the other trail and without it" {
  tab = open_tab("/")
  tab.click("Night 3")
  write_rows(tab, ["Dov: Baths to Toyshop", "Ada: Bookshop to Cinema", "Celeste: Hotel to Café"])
  ask_until(tab, "The Pawnshop–Café trail came after the Baths–Toyshop trail")
  tab.click("Tape")
  tab.click("Keep the dashed way")
  tab.type("Measure as", "Bruno")
  peg_all(tab, [(44, 11), (28, 24), (11, 19), (9, 28)])
  expect desk(tab) == ["The tape's way is easier.", "Tape: 34.1 paces.", "Kept: 37.9 paces."]

  (trail, lifted) = (css("[data-walker=ada] .trail"), css("[data-walker=ada] .lifted"))
  before = tab.attribute(trail, "d")
  expect tab.attribute(lifted, "d") == ""
  tab.click("Dov's trail")
  expect desk(tab) == ["The kept way is easier.", "Tape: 42.8 paces.", "Kept: 37.9 paces."]
  expect tab.attribute(trail, "d") == before and tab.attribute(lifted, "d") != ""
}

test "Otto shuns only Felix's prints, which the dashed way treads in" {
  tab = open_tab("/")
  tab.click("Night 6")
  write_rows(tab, [
    "Dov: Garage to Radio Shop",
    "Bruno: Fish Bar to Radio Shop",
    "Felix: Fish Bar to Billiards",
  ])
  ask_until(tab, "Otto's")
  tab.click("Tape")
  tab.click("Keep the dashed way")
  tab.type("Measure as", "Otto")
  story = story_for(6)
  trails = play(story.square, story.answer)
  felix = legs_of(trails[2].points).map(leg => leg.undirected()).sorted()
  expect tab.attribute(css(".shunned"), "d")
    == felix.map(leg => "M{leg.from.x} {leg.from.y}L{leg.to.x} {leg.to.y}").join("")

  peg_all(tab, trails[3].points.map(point => (point.x / 100, point.y / 100)))
  expect desk(tab) == [
    "The kept way can't be walked.",
    "Tape: 33.5 paces.",
    "Kept: no total, since it treads in shunned prints.",
  ]

  tab.click("Felix's trail")
  expect totals(tab) == ["33.5", "25.5"] and tab.attribute(css(".shunned"), "d") == ""
}

// On night 3, Bruno went from the Pawnshop, which is in the east, to the Café.
test "a kept dashed way starts from its western end, whichever way the trail was walked" {
  tab = open_tab("/")
  tab.click("Night 3")
  ask_until(tab, "The Pawnshop–Café trail came after the Baths–Toyshop trail")
  tab.click("Tape")
  tab.click("Keep the dashed way")
  dashed = (tab.attribute(css(".shortcut"), "d") else "")[1..].split('L').list()
  expect dashed.first() == "4400 1100"
  expect tab.attribute(css(".kept"), "d") == "M" + dashed.reversed().join("L")
}

test "a click just off a corner of the fountain pegs that corner" {
  tab = open_tab("/")
  tab.click("Night 3")
  tab.click("Tape")
  peg_all(tab, [(0, 16)])
  click_snow(tab, 20.61, 10.3)
  click_snow(tab, 23.39, 10.3)
  peg_all(tab, [(44, 11)])
  expect tab.attribute(css(".tape"), "d") == "M0 1600L2061 1060L2339 1060L4400 1100"
  expect desk(tab)[..2] == ["The straight way can't be walked.", "Tape: 44.7 paces."]
}

test "a click just off a corner of an outline, or of the van, pegs that corner" {
  tab = open_tab("/")
  tab.click("Night 9")
  write_rows(tab, ["Felix: Pharmacy to Dance Hall"])
  tab.click("Park it")
  tab.click("Tape")
  tab.type("Measure as", "Otto")
  click_snow(tab, 23.5, 3.2)
  click_snow(tab, 26.8, 11.3)
  expect tab.attribute(css(".tape"), "d") == "M2323 300L2650 1150"
}

test "a click just off a bend in a drawn trail pegs that bend, unless the trail is unticked" {
  tab = open_tab("/")
  tab.click("Night 2")
  write_rows(tab, ["Bruno: Metro to Laundry", "Ada: Noodle Bar to Record Shop"])
  tab.click("Tape")
  tab.type("Measure as", "Celeste")
  is_ticked = each(true, false)
  if not is_ticked { tab.click("Ada's trail") }
  click_snow(tab, 29.2, 15.0)
  expect (tab.attribute(css(".tape"), "d") == "M2900 1529") == is_ticked
  expect tab.count(css(".tape ~ circle")) == 1
}

// Bruno's trail isn't a track in the picture. Ada joins it at 20.5, 5.5, and leaves at 11.7, 8.3.
fn peg_adas_way(joining: F64, leaving: F64) -> BrowserTab {
  tab = open_tab("/")
  tab.resize(1600, 1200)
  write_rows(tab, ["Bruno: Metro to Dance Hall", "Ada: Pharmacy to Bakery"])
  tab.click("Tape")
  tab.type("Measure as", "Ada")
  peg_all(tab, [(22, 0)])
  click_snow(tab, 20.5, joining)
  click_snow(tab, 11.7, leaving)
  peg_all(tab, [(7, 28)])
  tab
}

test "a tape that's clicked onto a colored trail is trodden" {
  tab = peg_adas_way(5.5, 8.3)
  expect labels(tab) == "5.7, fresh, 4.6, trodden, 20.3, fresh"
  expect desk(tab) == ["The tape's way is easier.", "Tape: 30.6 paces.", "Straight: 31.8 paces."]
}

test "clicks to either side of a colored trail peg its middle, and stay when it's unticked" {
  tab = peg_adas_way(5.3, 8.6)
  pegged = tab.attribute(css(".tape"), "d")
  expect totals(tab)[0] == "30.6"
  tab.click("Bruno's trail")
  expect totals(tab)[0] == "35.3" and tab.attribute(css(".tape"), "d") == pegged
  tab.click("Bruno's trail")
  click_snow(tab, 28.0, 4.5)
  expect tab.texts(css("output")) == ["28.0, 4.5"]
}

// Bruno follows Pip's trail over a very slight bend, and makes one of his own at 29.6, 8.2.
test "a trail that the replay has walked reads what its walker paid, with or without more pegs" {
  set_time_limit(2m)
  tab = open_tab("/")
  tab.resize(1600, 1200)
  tab.type("More nights", "Night 11")
  write_rows(tab, [
    "Ada: Garage to Radio Shop",
    "Pip: Jazz Club to Diner",
    "Bruno: Jazz Club to Radio Shop",
  ])
  tab.click("Tape")
  tab.type("Measure as", "Celeste")
  peg_all(tab, [(37, 0)])
  if each(none, some((29.6, 8.2)), some((18.8, 20.0))) is some((x, y)) { click_snow(tab, x, y) }
  click_snow(tab, 17.5, 21.4)
  peg_all(tab, [(22, 28)])
  tab.type("Measure as", "Bruno")
  expect totals(tab) == ["18.5", "31.8"]
  expect tab.texts(css(".reading span")).all(footing => footing == "trodden")
}

test "a corner can be pegged even where a landmark's ring covers it" {
  tab = open_tab("/")
  tab.resize(320, 800)
  tab.click("Night 4")
  tab.click("Tape")

  // Pip's bend is at 19.07, 9.98, and a corner of the fountain is at 20.61, 10.6. The ring is 18
  // pixels wide, and a pace is under 6.
  for (x, y) in [(9.0, 9.0), (16.0, 12.0)] {
    tab.point_at("Peg 19 across, 9 down", x, y)
    tab.pointer_down()
    tab.pointer_up()
  }

  expect tab.attribute(css(".tape"), "d") == "M1907 998L2061 1060"
}

test "the keyboard alone can peg open snow" {
  tab = open_tab("/")
  tab.press_in("Tape", "enter")
  expect tab.is_disabled("Move the newest peg down")
  for door in ["Peg 6 across, 0 down", "Peg 22 across, 0 down"] { tab.press_in(door, "enter") }
  tab.press_in("Move the newest peg up", "enter")
  expect tab.attribute(css(".tape"), "d") == "M600 0L2200 0"
  tab.focus("Move the newest peg down")
  for _ in 0..24 { tab.press("enter") }
  expect tab.texts(css("output")) == ["22.0, 12.0"]
  expect desk(tab)
    == ["The tape's way ties with the straight way.", "Tape: 20.0 paces.", "Straight: 20.0 paces."]

  for side in ["left", "left", "right"] { tab.press_in("Move the newest peg {side}", "space") }
  tab.press_in("Keep this way", "enter")
  tab.press("tab")
  tab.press("enter")
  expect tab.attribute(css(".kept"), "d") == "M600 0L2150 1200"
  expect tab.attribute(css(".tape"), "d") == "M0 1200"
}

fn use_everything(tab: BrowserTab) {
  tab.click("Tape")
  tab.type("Measure as", "Pip")
  peg_all(tab, [(6, 0), (44, 17)])
  tab.click("Keep this way")
  peg_all(tab, [(22, 0), (7, 28)])
  for target in ["Move the newest peg up", "Ada's trail", "The van"] { tab.click(target) }
  click_snow(tab, 36.0, 8.0)
  expect tab.count(css(".reading")) == 2 and tab.count(css(".kept")) == 1
}

fn open_last_story() -> BrowserTab {
  tab = open_tab("/")
  tab.click("Night 9")
  write_rows(tab, ["Ada: Metro to Laundry"])
  tab.click("Park it")
  tab
}

// The saved notes have the theory, and the count of walks and of hints.
test "measuring changes nothing in the notes" {
  set_time_limit(2m)
  tab = open_last_story()
  tab.click("Hint")
  before = tab.stored(:local, "casebook")
  use_everything(tab)
  for target in ["Keep the dashed way", "Start again", "Tape"] { tab.click(target) }
  expect before is not none and tab.stored(:local, "casebook") == before
}

test "putting the tape away, or changing night, forgets everything about it" {
  set_time_limit(3m)
  tab = open_last_story()
  use_everything(tab)
  tab.click(each("Tape", "Night 7", "Hint"))
  tab.click("Night 9")
  expect tab.count(css(".laid, .outline, .upset, .kept, .reading, .unticked, .tape-tools")) == 0
  tab.click("Tape")
  expect tab.value("Measure as") == "" and tab.count(css(".kept, .reading")) == 0
  tab.type("Measure as", "Pip")
  expect tab.is_checked("Ada's trail") and tab.is_checked("The van")
}

// Nights 5 and 27 have the same square and the same people, but different answers.
test "with the same notebook, the tape shows the same whatever really happened" {
  set_time_limit(2m)
  tab = open_tab("/")
  var seen = List<List<Text>>()
  for is_first in [true, false] {
    if is_first { tab.click("Night 5") } else { tab.type("More nights", "Night 27") }
    write_rows(tab, ["Ada: Metro to Laundry", "Bruno: Noodle Bar to Record Shop"])
    tab.click("Tape")
    tab.type("Measure as", "Pip")
    peg_all(tab, [(22, 0), (38, 0)])
    tab.click("Move the newest peg down")
    peg_all(tab, [(7, 28)])
    paths =
      [".shunned", "[data-walker=bruno] .trail"].map(it => tab.attribute(css(it), "d") else "")
    seen.push(
      desk(tab) + tab.texts(css(".reading, .tape-tools")) + paths + ["{tab.count(css(".outline"))}"]
    )
  }

  expect seen[0] == seen[1] and seen[0][1].contains("hop")
}

test "the real van is no obstacle until the player parks one" {
  tab = open_tab("/")
  tab.click("Night 7")
  tab.click("Tape")
  tab.type("Measure as", each("Nobody", "Dov"))
  peg_all(tab, [(37, 28), (8, 0)])
  expect totals(tab) == ["40.3", "40.3"]
}
