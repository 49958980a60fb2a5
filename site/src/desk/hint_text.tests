import json
import test_tabs { BrowserTab, css, open_tab }
import ../helpers { ask_until, desk, give_doors, headline, totals, walk_out }
import ../rules/calendar { NightNumber, last_night, story_for }
import ../rules/night { Night }
import ../rules/samples { written_down }

with test_tabs

fn open_with_answer(number: NightNumber) -> BrowserTab {
  notes = casebook.Notes { number, theory: written_down(story_for(number).answer) }
  tab = open_tab("/")
  tab.store(:local, "casebook", "\{\"last_opened\":{number},\"notes\":[{json.encode(notes)}]}")
  tab.reload()
  tab
}

// Who's measuring, and how many pegs there are.
fn laid_out(tab: BrowserTab) -> (Text, Int) {
  (tab.value("Measure as"), tab.count(css(".tape ~ circle")))
}

// The names of the boxes that say "untick to check".
fn marked(tab: BrowserTab) -> List<Text> {
  tab.texts(css(".tick")).filter_map(it => it.strip_suffix("untick to check")?.trim().text())
}

test "one press and one untick check the first night's hint" {
  tab = open_with_answer(1)
  tab.click("Hint")
  tab.click("Measure it")
  expect laid_out(tab) == ("ada", 4) and tab.count(css(".ring, .walked, .shortcut")) == 3
  expect tab.attribute(css(".tape"), "d") == "M600 0L1200 1336L2900 1529L3500 2800"
  expect desk(tab) == ["The tape's way is easier.", "Tape: 37.3 paces.", "Kept: 40.3 paces."]
  expect marked(tab) == ["Bruno"] and tab.is_checked("Bruno's trail")
  tab.click("Bruno's trail")
  expect desk(tab) == ["The kept way is easier.", "Tape: 45.8 paces.", "Kept: 40.3 paces."]
}

test "after the press it's the ordinary tape, and measuring is no walk or hint" {
  tab = open_with_answer(1)
  tab.click("Hint")
  (words, saved) = (tab.texts(css(".message")), tab.stored(:local, "casebook"))
  tab.click("Measure it")
  tab.type("Measure as", "Bruno")
  expect laid_out(tab) == ("bruno", 4) and totals(tab) == ["45.8", "40.3"]
  tab.click("Start again")
  expect tab.count(css(".kept, .reading, .way")) == 0
  tab.click("Tape")
  expect tab.texts(css(".message")) == words and tab.stored(:local, "casebook") == saved
  walk_out(tab)
  expect tab.texts(css(".stamp small")) == ["1 walk, 1 hint"]
}

test "only the box of the trail that Pip swerved from has the words" {
  tab = open_with_answer(4)
  ask_until(tab, "The Cinema–Pawnshop trail is Pip's, and came after the Florist–Baths trail")
  tab.click("Measure it")
  expect laid_out(tab) == ("pip", 3) and totals(tab) == ["60.6", "78.6"]
  expect marked(tab) == ["Dov"] and tab.count(css(".tick")) == 2
  tab.click("Dov's trail")
  expect totals(tab) == ["60.6", "58.6"]
}

test "the keyboard alone can check the hint about Otto" {
  tab = open_with_answer(6)
  tab.focus("Hint")
  for _ in 0..10 {
    if not headline(tab).contains("Otto's") { tab.press("enter") }
  }

  for _ in 0..4 { tab.press("shift+tab") }
  expect tab.is_focused("Measure it")
  tab.press(each("enter", "space"))
  expect laid_out(tab) == ("otto", 8) and marked(tab) == ["Felix"]
  expect desk(tab)[..2] == ["The kept way can't be walked.", "Tape: 33.5 paces."]
  expect tab.is_focused("Felix's trail")
  tab.press("space")
  expect totals(tab) == ["33.5", "25.5"]
}

test "for a hint about the van, the van's box has the words" {
  tab = open_with_answer(9)
  ask_until(tab, "The Noodle Bar–Barber trail went round the van's bottom left corner")
  tab.click("Measure it")
  expect laid_out(tab) == ("bruno", 3) and marked(tab) == ["Van"]
  expect desk(tab)[1..] == ["Tape: 33.0 paces.", "Kept: no total, since the van is in the way."]
  tab.click("The van")
  expect totals(tab) == ["33.0", "31.3"]
}

test "one press and one untick give all of the figures in every hint's words" {
  set_time_limit(5m)
  number = each(1..=last_night)
  tab = open_with_answer(number)
  for clue in Night(story_for(number)).clues {
    tab.click("Hint")
    expect headline(tab) == conclusion(Night(story_for(number)), clue)
    words = tab.texts(css(".reasoning"))[0]
    tab.click("Measure it")
    expect tab.count(css(".tick input:not(:checked)")) == 0 and marked(tab).size == 1
    [walked, dashed] = totals(tab) else panic("there are two ways")
    if words.contains("the bend wins") {
      expect words.contains("the bend wins, {walked} against {dashed}.")
    } else {
      why = if words.contains("treads") {
        "it treads in shunned prints"
      } else {
        "the van is in the way"
      }

      expect desk(tab)[2] == "Kept: no total, since {why}."
    }

    tab.click(css(".cause input"))
    expect words.contains("easier, {totals(tab)[1]} paces against {totals(tab)[0]}.")
  }
}

test "the press tells nothing that the hint and the notebook don't" {
  tab = open_tab("/")
  tab.click("Hint")
  tab.press_in("Measure it", "enter")
  expect laid_out(tab) == ("", 4) and totals(tab) == ["45.8", "40.3"] and marked(tab).is_empty()
  tab.press("tab")
  expect tab.is_focused("Measure as")

  // These are each other's trails, and both are the wrong way round.
  give_doors(tab, "Ada", "Laundry", "Metro")
  give_doors(tab, "Bruno", "Record Shop", "Noodle Bar")
  tab.click("Tape")
  tab.click("Measure it")
  expect laid_out(tab) == ("bruno", 4) and totals(tab) == ["37.3", "40.3"]
  expect marked(tab) == ["Ada"]
}

// On night 3, Bruno went from the Pawnshop, which is in the east, to the Café.
test "both ways start from their western end, whichever way the trail was walked" {
  tab = open_tab("/")
  tab.click("Night 3")
  ask_until(tab, "The Pawnshop–Café trail came after the Baths–Toyshop trail")
  tab.click("Measure it")
  for way in [".tape", ".kept"] {
    expect (tab.attribute(css(way), "d") else "").starts_with("M900 2800L")
  }
}

test "the words follow the notebook, and go when the tape is wound in or put away" {
  tab = open_with_answer(1)
  tab.click("Hint")
  tab.click("Measure it")
  tab.type("Bruno to", "Bakery")
  expect marked(tab).is_empty()
  tab.type("Bruno to", "Laundry")
  expect marked(tab) == ["Bruno"]
  if each(true, false) {
    tab.click("Start again")
  } else {
    for _ in 0..2 { tab.click("Tape") }
    tab.type("Measure as", "Ada")
  }

  expect marked(tab).is_empty() and tab.is_checked("Bruno's trail")
}

// Celeste crossed last, so she has a box for five trails and the van.
test "the busiest night's controls have room on the desk, and the picture stays put" {
  set_time_limit(3m)
  tab = open_with_answer(9)
  tab.resize(1366, 768)
  ask_until(tab, "The Noodle Bar–Bakery trail")
  picture = tab.bounding_box(css(".stage"))
  tab.click("Measure it")
  expect tab.count(css(".tick")) == 6 and marked(tab).size == 1
  expect tab.bounding_box(css(".stage")) == picture

  edges = tab.bounding_box(css(".desk"))
  expect edges.y + edges.height <= 768.0 - 10.0
  for box in tab.bounding_boxes(css(".desk :is(p, button, label)")) {
    expect box.x - edges.x >= 10.0 and edges.x + edges.width - box.x - box.width >= 10.0
    expect box.y - edges.y >= 10.0 and edges.y + edges.height - box.y - box.height >= 10.0
  }

  for (width, height) in [(360, 740), (1280, 720)] {
    tab.resize(width, height)
    expect not tab.overflows_horizontally(css("html"))
    (top, last) = (tab.bounding_box(css(".masthead")), tab.bounding_box("Start again"))
    expect last.y + last.height - top.y <= F64(height)
  }
}
