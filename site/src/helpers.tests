import test_tabs { BrowserTab, css, wait }

pub fn give_doors(tab: BrowserTab, walker: Str, from: Str, to: Str) {
  tab.type("{walker} from", from)
  tab.type("{walker} to", to)
}

pub fn move_up(tab: BrowserTab, walker: Str, places: Int = 1) {
  tab.focus("Move {walker}")
  tab.press("space")
  for _ in 0..places { tab.press("up") }
  tab.press("space")
}

// Fills in the notebook's first rows, in this order. Each is like "Bruno: Metro to Laundry".
pub fn write_rows(tab: BrowserTab, rows: [Str]) {
  for place, row in rows {
    (name, some(doors)) = row.cut_text(": ") else panic("a row starts with a name")
    (from, some(to)) = doors.cut_text(" to ") else panic("a row has two doors")
    give_doors(tab, name, from, to)
    now = tab.texts(css(".who b")).find(name) else panic("{name} isn't in the notebook")
    if now > place { move_up(tab, name, places: now - place) }
  }
}

pub fn walk_out(tab: BrowserTab) {
  tab.click("Walk it out")
  tab.click("Skip ahead")
  wait(100ms)
}

pub fn headline(tab: BrowserTab) -> Text { tab.texts(css(".message .lead")).join("|") }

pub fn desk(tab: BrowserTab) -> List<Text> { [headline(tab)] + tab.texts(css(".way")) }

pub fn totals(tab: BrowserTab) -> List<Text> {
  tab.texts(css(".way")).map(line => line.words().list()[1])
}

pub fn ask_until(tab: BrowserTab, words: Str) {
  for _ in 0..10 {
    tab.click("Hint")
    if headline(tab).contains(words) { return }
  }

  panic("no hint says that")
}

// The doors are right for the first night, but Ada is still ahead of Bruno.
pub fn give_first_doors(tab: BrowserTab) {
  give_doors(tab, "Ada", "Noodle Bar", "Record Shop")
  give_doors(tab, "Bruno", "Metro", "Laundry")
}

pub fn solve_first_night(tab: BrowserTab) {
  give_first_doors(tab)
  move_up(tab, "Bruno")
  walk_out(tab)
}

// Clicks the picture this many paces across and down from the square's top left corner. The click
// is still waiting afterward, in case it's half of a double click.
pub fn click_quickly(tab: BrowserTab, across: F64, down: F64) {
  tab.point_at(css(".marks"), across * 100.0, down * 100.0)
  tab.pointer_down()
  tab.pointer_up()
  wait(100ms)
}

// The same, but it lets the picture settle first, and then waits for the click to count.
pub fn click_snow(tab: BrowserTab, across: F64, down: F64) {
  wait(1s)
  click_quickly(tab, across, down)
  wait(400ms)
}
