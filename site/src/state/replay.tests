import test_tabs { css, open_tab, wait }
import ../helpers { give_doors, give_first_doors, headline, move_up, solve_first_night }

with test_tabs

test "the right theory walks out over the real tracks, one person at a time" {
  tab = open_tab("/")
  expect tab.is_disabled("Walk it out")
  give_first_doors(tab)
  move_up(tab, "Bruno")
  tab.click("Walk it out")
  wait(500ms)
  expect tab.count(css(".footprints[data-walker=bruno] path")) > 0
  expect tab.count(css(".footprints[data-walker=ada] path")) == 0
  tab.click("Talk to Mrs Lin")
  wait(5s)
  expect headline(tab) == "That's just how it happened."
  expect tab.count(css(".stray, .unexplained")) == 0

  // Bruno's first print is half a step out of the Metro, at (0, 1200), toward the Laundry.
  first_print = css(".footprints[data-walker=bruno] path:first-child")
  expect tab.attribute(first_print, "transform") == "translate(43 1191) rotate(6) scale(1.2)"
}

test "someone who's put first walks straight, and that's marked as stray" {
  tab = open_tab("/")
  give_doors(tab, "Ada", "Noodle Bar", "Record Shop")
  helpers.walk_out(tab)
  expect headline(tab) == "Someone has already left the real tracks. Still without doors: Bruno."
  expect tab.attribute(css(".stray"), "d") == "M600 0L3500 2800"
  expect tab.count(css(".unexplained")) == 5
  give_doors(tab, "Bruno", "Metro", "Laundry")
  helpers.walk_out(tab)
  expect headline(tab) == "That evening would have left different tracks."
}

test "half a theory can fit, and leaves the rest unexplained" {
  tab = open_tab("/")
  give_doors(tab, "Bruno", "Metro", "Laundry")
  helpers.walk_out(tab)
  expect headline(tab) == "So far, the footprints fit. Still without doors: Ada."
  expect (tab.count(css(".stray")), tab.count(css(".unexplained"))) == (0, 3)
}

test "a shopkeeper objects to the right tracks walked the wrong way" {
  tab = open_tab("/")
  solve_first_night(tab)
  tab.click("Turn Bruno round")
  helpers.walk_out(tab)
  expect tab.texts(css(".objection")) == ["Have a word with Mrs Kowal at the Laundry."]
  tab.click("Talk to Mrs Kowal")
  expect tab.texts(css(".objection"))
    == ["Remember what Mrs Kowal told you: Nobody set out from the Laundry."]
}

test "changing the theory in the middle of a walk, even from another tab, stops it" {
  (tab, other) = (open_tab("/"), open_tab("/"))
  give_first_doors(tab)
  tab.click("Walk it out")
  wait(300ms)
  expect tab.count(css(".footprints")) == 2
  other.click("Turn Ada round")
  wait(10s)
  expect tab.count(css(".footprints")) == 0
  expect headline(tab) == "Put everyone in order in the notebook, then walk it out."
}

test "footprints follow a trail along a wall, and turn off at a door that they don't use" {
  tab = open_tab("/")
  give_doors(tab, "Ada", "Noodle Bar", "Pharmacy")
  give_doors(tab, "Bruno", "Noodle Bar", "Laundry")
  helpers.walk_out(tab)
  expect tab.count(css(".stray")) == 2
  expect tab.count(css(`.stray[d="M600 0L2200 0"]`)) == 1
  expect tab.count(css(`.stray[d="M2200 0L4400 1700"]`)) == 1
}
