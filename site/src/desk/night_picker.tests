import test_tabs { BrowserTab, css, open_tab }
import ../helpers { click_snow, headline, walk_out, write_rows }
import ../rules/calendar { story_for }

with test_tabs

fn enter_answer(tab: BrowserTab, number: NightNumber) {
  answer = story_for(number).answer
  rows: List<Text> =
    answer.crossings.map(it => "{it.walker.title}: {it.from.title} to {it.to.title}")
  write_rows(tab, rows.map(row => row[..]))
  if answer.van is some(van) { click_snow(tab, F64(van.column * 2), F64(van.row * 2)) }
}

test "the last written night can be solved, and leads into the shoebox" {
  set_time_limit(3m)
  tab = open_tab("/")
  tab.click("Night 9")
  enter_answer(tab, 9)
  walk_out(tab)

  // A stray click on the snow mustn't move the van and spoil the ending.
  click_snow(tab, 30.0, 8.0)
  tab.click("Next night")
  expect tab.value("More nights") == "10"
  expect tab.texts(css("h2")) == ["Lamplighting"]
}

test "the last night of all is ticked when it's solved, and has no next" {
  set_time_limit(3m)
  tab = open_tab("/")
  tab.type("More nights", "Night 40")
  enter_answer(tab, 40)
  walk_out(tab)
  expect headline(tab) == "That's just how it happened."
  expect tab.is_visible(
    "Bruno broke the snow, from the Café to the Cinema, for the second feature. "
      + "Next came Dov from the Cinema to the Bookshop, then Celeste from the Baths to the Bookshop. "
      + "Ada was last, from the Baths to the Florist, for a pot of hyacinths."
  )
  expect not tab.is_visible("Next night")
  tab.click("Night 1")
  tab.type("More nights", "Night 40 ✓")
  expect tab.count(css(".stamp")) == 1
}
