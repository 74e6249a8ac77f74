import test_tabs { BrowserTab, becomes_true, css, role, wait }
import ./helpers {
  clocks, customers, dip_for, expect_in_view, grow_and_rinse, grow_one_swing, is_at_market,
  leading_number, ledger, open_after_sale, open_market, resize, shelved, stage, takings,
}

with test_tabs

fn summary(tab: BrowserTab) -> List<Text> { tab.texts(css(".summary :is(h2, li, p)")) }

test "at 0:00 the candy is shelved unsold, and a summary shows the day and offers it again" {
  set_time_limit(5m)
  tab = open_after_sale()
  wait(192s)
  grow_one_swing(tab)
  dip_for(tab, 5.5s)
  wait(5s)
  expect clocks(tab)[0] == "0:01" and tab.is_enabled("Sell to line 1")
  grains = ledger(tab)[1]
  wait(1s)
  expect summary(tab) == [
    "Day 62 has closed",
    "Full First Taste with tip 18",
    "Takings 18",
    "No medal",
    "Bronze is from 250 coins.",
    "8 customers left unserved.",
    "Best takings: 18 coins, on day 62.",
  ]
  expect shelved(tab) == 2 and tab.count(css(".jar .sold")) == 1

  // The player hasn't noticed yet.
  for key in ["space", "1"] { tab.press(key) }
  tab.point_at(css(".summary"), 150.0, 510.0 - tab.bounding_box(css(".summary")).y)
  tab.pointer_down()
  tab.pointer_up()
  wait(2s)
  tab.click("Same day again")
  expect clocks(tab) == ["4:00", "0:55", "1:05", "1:35"] and takings(tab) == 0
  expect customers(tab) == ["Full First Taste", "Full River Pebbles", "Medium Sugared Gems"]
  tab.click(role(:button, "Lime special"))
  expect tab.texts(css("dialog dd"))[0] == grains.with_commas()
}

test "a string that's behind an Undo at 0:00 comes back as free play" {
  set_time_limit(5m)
  tab = open_market("42")
  tab.press("space")
  wait(228.2s)
  dip_for(tab, 6s)
  wait(4s)
  before = ledger(tab)
  expect clocks(tab)[0] == "0:02"
  tab.click("Start over")
  wait(2.2s)
  expect summary(tab) == [
    "Day 42 has closed",
    "Nothing was sold.",
    "Takings 0",
    "No medal",
    "Bronze is from 250 coins.",
    "9 customers left unserved.",
    "No best takings yet.",
  ]
  is_closed = each(true, false)
  wait(2s)
  tab.click(if is_closed { "Close" } else { "New day" })
  expect is_at_market(tab) != is_closed and not tab.has_text(css("main"), "Day 42")
  tab.click("Undo")
  expect ledger(tab) == before and not is_at_market(tab) and shelved(tab) == 0
  expect tab.texts(css(".ticket h2")) == ["Honey special"]
}

// Adds anyone who has stepped up to their line's list. A new customer has more time than the last.
fn note_customers(tab: BrowserTab, edit lines: List<List<Text>>, edit times: List<Text>) {
  (names, now) = (customers(tab), clocks(tab)[1..])
  for i in 0..3 {
    if now[i] > times[i] { lines[i].push(names[i]) }
    times[i] = now[i]
  }
}

// Returns each line's customers. The player either sells all that they can, or just presses once.
fn play_day(tab: BrowserTab, sells: Bool) -> List<List<Text>> {
  var lines = List.filled(3, List<Text>()), times: List<Text> = ["", "", ""]
  tab.press("space")
  for _ in 0..19 {
    if sells { grow_and_rinse(tab) } else { wait(12s) }
    note_customers(tab, edit lines, edit times)
    if sells {
      for key in ["3", "2"] { tab.press(key) }
      note_customers(tab, edit lines, edit times)
    }
  }

  lines
}

test "a day brings the same customers however it's played, and its sales add up to a medal" {
  set_time_limit(5m)
  tab = open_market("42")
  busy = play_day(tab, true)
  earned = takings(tab)
  expect_in_view(tab, resize(tab, 320, 540), ".stall", [".clock", ".till"])
  wait(12s)
  coins = tab.texts(css(".summary li .coins")).map(text => leading_number(text))
  expect coins.sum() == earned and tab.count(css(".jar .sold")) == coins.size
  expect 250 <= earned < 400 and tab.texts(css(".medal")) == ["Bronze medal"]
  expect tab.has_text(css(".summary"), "Best takings: {earned} coins, on day 42.")
  for (width, height) in [(568, 320), (1280, 800), (320, 540)] {
    expect_in_view(tab, resize(tab, width, height), "dialog", [
      "h2", ".total", ".verdict p", "button",
    ])

    // A thumb that's still tapping the dip button doesn't land on one of these.
    thumb = tab.bounding_box(css(".dip"))
    expect not tab.bounding_boxes(css("dialog button")).any(button => button.overlaps(thumb))
  }

  wait(2s)
  tab.click("Same day again")
  idle = play_day(tab, false)
  expect tab.texts(css(".stall h2"))[0].starts_with("Day 42") and takings(tab) == 0
  for i in 0..3 {
    both = min(busy[i].size, idle[i].size)
    expect both >= 2 and busy[i][..both] == idle[i][..both]
  }
}

// Returns as the summary opens, which has to be within three seconds.
fn wait_for_summary(tab: BrowserTab) {
  tab.set_frame_rate(20)
  expect becomes_true(3s, () => is_summary_up(tab))
}

// These go by where a button is, since one that's off may not be what a press lands on.
fn press_on(tab: BrowserTab, button: Str, by_finger: Bool) {
  (box, frame) = (tab.bounding_box(button), tab.bounding_box(css(".summary")))
  (x, y) = (box.x + box.width / 2.0 - frame.x, box.y + box.height / 2.0 - frame.y)
  if by_finger {
    tab.finger_down(css(".summary"), x, y)
  } else {
    tab.point_at(css(".summary"), x, y)
    tab.pointer_down()
  }
}

fn let_go(tab: BrowserTab, by_finger: Bool) {
  if by_finger { tab.finger_up() } else { tab.pointer_up() }
}

test "dips that run on past 0:00 don't press Same day again, and a later press does" {
  set_time_limit(5m)
  (by_finger, tab) = (each(false, true), open_after_sale())
  wait(214s)
  if by_finger { tab.resize(390, 664) } else { tab.resize(1280, 800) }
  wait_for_summary(tab)
  for (pause, held) in [(0.2s, 0s), (0.8s, 0s), (0.8s, 1.2s)] {
    wait(pause)
    press_on(tab, "Same day again", by_finger)
    wait(held)
    let_go(tab, by_finger)
    expect tab.texts(css(".summary :is(.total, .medal, .unserved)"))
      == ["Takings 18", "No medal", "8 customers left unserved."]
  }

  wait(0.5s)
  press_on(tab, "Same day again", by_finger)
  let_go(tab, by_finger)
  expect tab.texts(css(".stall h2"))[0].starts_with("Day 62") and clocks(tab)[0] == "4:00"
}

const buttons = ["Same day again", "New day", "Close"]

fn open_last_seconds() -> BrowserTab {
  tab = open_market("62")
  tab.press("space")
  wait(238s)
  tab
}

fn is_summary_up(tab: BrowserTab) -> Bool { tab.count(css(".summary")) == 1 }

test "no press that begins in the summary's first two seconds counts, and the next one does" {
  set_time_limit(5m)
  (last, by_finger) = (each(0..3), each(false, true))
  tab = open_last_seconds()
  wait_for_summary(tab)
  for _ in 0..3 {
    for button in buttons {
      expect tab.is_disabled(button)
      press_on(tab, button, by_finger)
      wait(0.2s)
      let_go(tab, by_finger)
      expect is_summary_up(tab)
    }
  }

  // This one begins at 1.8 seconds, and ends after the buttons have come on.
  press_on(tab, buttons[last], by_finger)
  wait([0.3s, 1.2s, 10s][last])
  let_go(tab, by_finger)
  expect is_summary_up(tab) and buttons.all(button => tab.is_enabled(button))

  press_on(tab, buttons[last], by_finger)
  let_go(tab, by_finger)
  expect not is_summary_up(tab) and is_at_market(tab) == (buttons[last] != "Close")
  expect tab.has_text(css("main"), "Day 62") == (buttons[last] == "Same day again")
}

test "no key that goes down in those seconds counts either, and the next one does" {
  set_time_limit(5m)
  (tab, key) = (open_last_seconds(), each("space", "enter"))
  wait_for_summary(tab)
  for _ in 0..4 {
    tab.press("tab")
    tab.press(key)
    wait(0.4s)
    expect is_summary_up(tab)
  }

  tab.key_down(key)
  wait(1s)
  tab.focus("Same day again")
  tab.key_repeat(key)
  tab.key_up(key)
  expect is_summary_up(tab)
  tab.press(key)
  expect clocks(tab)[0] == "4:00"
}

test "a dip that's held from before 0:00 presses nothing, and Escape closes the summary at once" {
  set_time_limit(5m)
  (tab, held) = (open_last_seconds(), each(0s, 3s))
  tab.resize(1280, 800)
  tab.point_at(stage, 640.0, 515.0)
  tab.pointer_down()
  wait_for_summary(tab)
  wait(held)
  tab.pointer_up()
  expect is_summary_up(tab)
  tab.press("escape")
  expect not is_summary_up(tab) and tab.texts(css(".ticket h2")) == ["Lime special"]
}
