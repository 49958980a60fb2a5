import test_tabs { css, open_blank_tab, open_tab, wait }
import ../helpers { give_first_doors, move_up, solve_first_night, walk_out }

with test_tabs

test "solving a night lights its lamp and leads to the next, which a reload returns to" {
  tab = open_tab("/")
  solve_first_night(tab)
  tab.click("Next night")
  expect tab.count(css(".footprints, .stamp")) == 0
  tab.reload()
  expect tab.texts(css("h2")) == ["A Bend on a Bend"]
  expect tab.texts(css(".lamp.lit")) == ["1"]
  expect tab.value("Ada from") == ""
  tab.click("Night 1, solved")
  expect tab.value("Ada from") == "noodles"
}

test "the stamp counts walks, but not one that's watched again or comes after the solving" {
  tab = open_tab("/")
  give_first_doors(tab)
  walk_out(tab)
  walk_out(tab)
  move_up(tab, "Bruno")
  walk_out(tab)
  tab.click("Turn Ada round")
  walk_out(tab)
  expect tab.texts(css(".stamp small")) == ["2 walks, 0 hints"]
}

test "leaving in the middle of a right walk doesn't solve the next night" {
  tab = open_tab("/")
  give_first_doors(tab)
  move_up(tab, "Bruno")
  tab.click("Walk it out")
  tab.click("Night 2")
  wait(10s)
  expect tab.count(css(".stamp")) == 0
}

test "saved notes that don't suit the night are set aside" {
  tab = open_blank_tab()
  guesses = `[{"walker":"ada","from":"cinema","to":"metro"},{"walker":"bruno"}]`
  tab.store(
    :local,
    "casebook",
    `{"last_opened":-3,"notes":[{"number":1,"theory":{"guesses":` + guesses + `}}]}`,
  )
  tab.visit("/")
  expect tab.texts(css("h2")) == ["First Snow"]
  expect tab.value("Ada to") == ""
  tab.store(:local, "casebook", (tab.stored(:local, "casebook") else "").replace("cinema", "dance"))
  expect tab.value("Ada to") == "metro"
}

test "two tabs on different nights keep each other's notes" {
  (one, two) = (open_tab("/"), open_tab("/"))
  two.click("Night 3")
  one.click("Metro door")
  two.click("Hotel door")
  one.click("Bakery door")
  two.click("Night 1")
  one.click("Night 3")
  expect (two.value("Ada from"), two.value("Ada to")) == ("metro", "bakery")
  expect (one.value("Ada from"), one.value("Ada to")) == ("hotel", "")
}
