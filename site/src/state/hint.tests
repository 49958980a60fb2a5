import test_tabs { css, open_tab }
import ../helpers { give_doors, headline, move_up, solve_first_night, walk_out, write_rows }
import ../rules/calendar { last_night, story_for }
import ../rules/geometry { Point }
import ../rules/hints { conclusion, reasoning }
import ../rules/night { Night }
import ../rules/stories { written }

with test_tabs

// Ada's legs are 14.65, 17.11 and 14.06 paces, and her doors are 40.3 apart.
test "a hint rings a bend, and gives the figures that prove its point" {
  tab = open_tab("/")
  tab.click("Hint")
  expect headline(tab) == "The Noodle Bar–Record Shop trail came after the Metro–Laundry trail."
  expect tab.has_text(css(".reasoning"), "easier, 40.3 paces against 45.8.")
  expect tab.has_text(css(".reasoning"), "the bend wins, 37.3 against 40.3.")
  expect (tab.attribute(css(".ring"), "cx"), tab.attribute(css(".ring"), "cy")) == ("1200", "1336")
  expect tab.attribute(css(".hint .walked"), "d") == "M600 0L1200 1336L2900 1529L3500 2800"
  expect tab.attribute(css(".hint .shortcut"), "d") == "M600 0L3500 2800"
  tab.click("Hide hint")
  expect tab.count(css(".ring")) == 0
}

test "asking again goes round the useful bends, and a hint doesn't follow you to another night" {
  tab = open_tab("/")
  tab.click("Night 2")
  for trail in ["The Pharmacy–Bakery", "The Noodle Bar–Barber", "The Pharmacy–Bakery"] {
    tab.click("Hint")
    expect headline(tab).starts_with(trail)
  }

  tab.click("Night 3")
  expect tab.count(css(".ring")) == 0
}

test "with the right trails and the wrong people, a hint has a bend and a shopkeeper" {
  tab = open_tab("/")
  give_doors(tab, "Ada", "Metro", "Laundry")
  give_doors(tab, "Bruno", "Noodle Bar", "Record Shop")
  tab.click("Hint")
  expect tab.count(css(".ring")) == 1
  expect tab.texts(css(".objection")) == ["Have a word with Mrs Lin at the Noodle Bar."]
}

test "the same hint is counted once" {
  tab = open_tab("/")
  tab.click("Hint")
  tab.click("Hint")
  solve_first_night(tab)
  expect tab.texts(css(".stamp small")) == ["1 walk, 1 hint"]
}

test "with Felix on the wrong trail, the only hint is the one that names him" {
  tab = open_tab("/")
  tab.click("Night 6")
  write_rows(tab, [
    "Dov: Garage to Radio Shop",
    "Felix: Fish Bar to Radio Shop",
    "Bruno: Fish Bar to Billiards",
    "Otto: Diner to Fish Bar",
  ])
  for _ in 0..3 {
    tab.click("Hint")
    expect headline(tab)
      == "The Fish Bar–Diner trail is Otto's, and came after Felix's Fish Bar–Billiards trail."
  }

  tab.click("Not Felix?")
  tab.click("Trade trails with Bruno")
  walk_out(tab)
  expect tab.texts(css(".stamp small")) == ["1 walk, 1 hint"]
}

// The replay doesn't make Pip's swerve either, but the notebook has her in the right place.
test "a bend that's missing only because of another mistake waits for that one's hint" {
  set_time_limit(2m)
  tab = open_tab("/")
  tab.click("Night 4")
  write_rows(tab, ["Celeste: Café to Hotel", "Dov: Florist to Baths", "Pip: Cinema to Pawnshop"])
  for _ in 0..3 {
    tab.click("Hint")
    expect headline(tab) == "The Hotel–Café trail came after the Florist–Baths trail."
  }

  move_up(tab, "Dov")
  walk_out(tab)
  expect tab.texts(css(".stamp small")) == ["1 walk, 1 hint"]
}

// rules/readback.tests checks the words and the ways themselves.
test "every hint of every night reaches the page, with its ring and both of its ways" {
  set_time_limit(3m)
  number = each(1..=last_night)
  puzzle = Night(story_for(number))
  tab = open_tab("/")
  if number <= written.size {
    tab.click("Night {number}")
  } else {
    tab.type("More nights", "Night {number}")
  }

  for clue in puzzle.clues {
    tab.click("Hint")
    expect headline(tab) == conclusion(puzzle, clue)
    expect tab.texts(css(".reasoning")) == [reasoning(puzzle, clue)]
    expect tab.attribute(css(".ring"), "cx") == "{clue.bend().x}"
    expect tab.attribute(css(".ring"), "cy") == "{clue.bend().y}"
    expect tab.attribute(css(".hint .walked"), "d") == path_of(clue.way)
    expect tab.attribute(css(".hint .shortcut"), "d") == path_of(clue.shortcut)
  }
}

fn path_of(way: [Point]) -> Text { "M" + way.map(point => "{point.x} {point.y}").join("L") }
