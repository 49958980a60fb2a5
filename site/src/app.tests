import test_tabs { css, open_tab, wait }
import ./helpers { give_doors, headline, move_up, walk_out }

with test_tabs

test "the first night goes as README.md shows it" {
  tab = open_tab("/")
  for keeper in ["Mrs Lin", "Mrs Kowal"] { tab.click("Talk to {keeper}") }
  expect tab.texts(css(".fact"))
    == ["Ada set out from the Noodle Bar.", "Nobody set out from the Laundry."]
  give_doors(tab, "Ada", "Noodle Bar", "Record Shop")
  give_doors(tab, "Bruno", "Metro", "Laundry")
  walk_out(tab)
  expect headline(tab) == "That evening would have left different tracks."
  tab.click("Hint")
  expect headline(tab) == "The Noodle Bar–Record Shop trail came after the Metro–Laundry trail."
  move_up(tab, "Bruno")
  walk_out(tab)
  expect headline(tab) == "That's just how it happened."
  expect tab.texts(css(".stamp small")) == ["2 walks, 1 hint"]
}

test "the first night shows five tracks, one of them walked twice" {
  tab = open_tab("/")
  expect tab.count(css(".water path")) == 5
  for track in [
    "M0 1200L1200 1336",
    "M600 0L1200 1336",
    "M1200 1336L2900 1529",
    "M2900 1529L3500 2800",
    "M2900 1529L4400 1700",
  ] {
    expect tab.count(css(".water path[d='{track}']")) == 1
  }

  // Each of the six rows of prints has a left foot and a right.
  expect tab.count(css(".prints")) == 12
  expect tab.texts(css(".tally")) == ["2"]
}

test "clicking doors fills in one person after another, and draws their arrows" {
  tab = open_tab("/")
  for door in ["Noodle Bar door", "Record Shop door", "Metro door"] { tab.click(door) }
  expect (tab.value("Ada from"), tab.value("Ada to")) == ("noodles", "records")
  expect (tab.value("Bruno from"), tab.value("Bruno to")) == ("metro", "")
  expect tab.attribute(css("[data-walker=ada] .shaft"), "d") == "M600 0L3500 2800"
}

test "clicking a door twice takes it back" {
  tab = open_tab("/")
  tab.click("Metro door")
  tab.click("Metro door")
  expect (tab.value("Ada from"), tab.value("Ada to")) == ("", "")
}

test "picking someone who has both doors starts their walk over" {
  tab = open_tab("/")
  for target in ["Metro door", "Bakery door", "Pick doors for Ada"] { tab.click(target) }
  expect headline(tab) == "Click the door that Ada came out of, to start that walk over."
  tab.click("Barber door")
  expect (tab.value("Ada from"), tab.value("Ada to"), tab.value("Bruno from")) == ("barber", "", "")
}

test "someone who's picked, and then given their doors in the notebook, keeps them" {
  tab = open_tab("/")
  tab.click("Pick doors for Bruno")
  give_doors(tab, "Bruno", "Metro", "Laundry")
  tab.click("Noodle Bar door")
  expect (tab.value("Bruno from"), tab.value("Bruno to")) == ("metro", "laundry")
  expect tab.value("Ada from") == "noodles"
}

test "a click on a door answers what the desk asked, and erases nothing unless it said so" {
  tab = open_tab("/")
  if each(false, true) { tab.type("Ada from", "Metro") }
  if each(false, true) { tab.type("Ada to", "Bakery") }
  tab.click("Pick doors for Ada")
  asked = headline(tab)
  (end, other) = if asked.contains("came out of") { ("from", "to") } else { ("to", "from") }
  kept = if asked.contains("start that walk over") { "" } else { tab.value("Ada {other}") }
  tab.click("Barber door")
  expect (tab.value("Ada {end}"), tab.value("Ada {other}")) == ("barber", kept)
}

test "the theory can be turned round and reordered by the keys, and outlasts a reload" {
  tab = open_tab("/")
  tab.type("Ada from", "Metro")
  tab.type("Ada to", "Bakery")
  tab.click("Turn Ada round")
  tab.focus("Move Ada")
  for key in ["space", "down", "space"] { tab.press(key) }
  tab.reload()
  expect tab.texts(css(".who b")) == ["Bruno", "Ada"]
  expect (tab.value("Ada from"), tab.value("Ada to")) == ("bakery", "metro")
}

// The keys choose each door in the list as they pass it.
test "choosing one door by the arrow keys leaves the other alone" {
  tab = open_tab("/")
  give_doors(tab, "Ada", "Metro", "Noodle Bar")
  tab.focus("Ada to")
  for _ in 0..8 { tab.press("down") }
  expect (tab.value("Ada from"), tab.value("Ada to")) == ("metro", "records")
}

test "choosing one door by typing its name leaves the other alone" {
  tab = open_tab("/")
  give_doors(tab, "Ada", "Bakery", "Metro")
  tab.focus("Ada to")
  for letter in ["b", "a", "r"] { tab.press(letter) }
  expect (tab.value("Ada from"), tab.value("Ada to")) == ("bakery", "barber")
}

test "two people can trade trails, which keep their doors and their order" {
  tab = open_tab("/")
  for door in ["Metro door", "Laundry door", "Bakery door"] { tab.click(door) }
  tab.click("Not Ada?")
  tab.click("Trade trails with Bruno")
  expect tab.texts(css(".who b")) == ["Bruno", "Ada"]
  expect tab.texts(css(".place")) == ["1", "2"]
  expect (tab.value("Bruno from"), tab.value("Bruno to")) == ("metro", "laundry")
  expect (tab.value("Ada from"), tab.value("Ada to")) == ("bakery", "")
}

test "a row can be dragged into order" {
  tab = open_tab("/")
  tab.drag("Move Bruno", "Move Ada")
  wait(1s)
  expect tab.texts(css(".who b")) == ["Bruno", "Ada"]
}

test "a remark goes into the notebook once its shopkeeper is asked, and only once" {
  tab = open_tab("/")
  expect tab.count(css(".fact")) == 0
  tab.click("Talk to Mrs Lin")
  tab.click("Talk to Mrs Lin")
  expect tab.has_text(css(".bubble"), "Ada finished her broth")
  expect tab.texts(css(".fact")) == ["Ada set out from the Noodle Bar."]
  tab.click("Ask Mrs Kowal at the Laundry")
  wait(6s)
  expect tab.count(css(".bubble")) == 0
  tab.reload()
  expect tab.texts(css(".fact"))
    == ["Ada set out from the Noodle Bar.", "Nobody set out from the Laundry."]
}

test "each shopkeeper's own words are printed under their own fact" {
  tab = open_tab("/")
  tab.click("Night 2")
  for keeper in ["Nico", "Stan"] { tab.click("Talk to {keeper}") }
  expect tab.texts(css(".remarks p")) == [
    "Nobody went into the Metro.",
    "“The points are frozen. I've let nobody down those stairs.” — Stan",
    "Celeste crossed some time before Ada.",
    "“I saw Celeste go by during side one. Ada was side two.” — Nico",
  ]
}

test "the rules open and close" {
  tab = open_tab("/")
  tab.click("Rules")
  expect tab.is_visible("Some prints are shunned")
  tab.press("escape")
  expect not tab.is_visible("Some prints are shunned")
}

// Night 8's last hint counts a near miss twice, and on night 9 Pip sets out from Felix's door.
test "the rules say when a near miss counts again, and when it doesn't count" {
  tab = open_tab("/")
  tab.click("Rules")
  expect tab.has_text(css(".handbook"), "Each turn during a near miss counts it once more.")
  expect tab.has_text(css(".handbook"), "other than the walker's own doors")
}

test "the rules explain the tape" {
  tab = open_tab("/")
  tab.click("Rules")
  expect tab.texts(css(".handbook li b"))
    == ["Measure as", "Untick", "Shunned prints", "Two ways", "Pegs", "Measure it"]
  expect tab.has_text(css(".handbook"), "Measuring is neither a walk nor a hint")
}

test "the busiest night fits a phone" {
  tab = open_tab("/")
  tab.resize(360, 740)
  tab.click("Night 9")
  tab.click("Park it")
  tab.click("Hint")
  expect not tab.overflows_horizontally(css("html"))
  expect not tab.overflows_horizontally(css(".notebook"))
}

test "clicking about at random breaks nothing" {
  set_time_limit(5m)
  tab = open_tab("/")
  tab.click("Night 7")
  tab.run_random_steps(60)
  expect tab.count(css(".photo")) == 1 and tab.count(css(".desk")) == 1
}
