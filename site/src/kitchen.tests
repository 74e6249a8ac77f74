import test_tabs { BrowserTab, css, wait }
import ./helpers {
  candy_at_bottom, choose, clocks, customers, dip_for, go_to_market, is_at_market, ledger,
  open_kitchen, shelved,
}

with test_tabs

// Grows big crystals and drops them, and then grows a little more in the next cool spell.
fn litter_the_pot(tab: BrowserTab) {
  dip_for(tab, 6.5s)
  wait(6.5s)
  dip_for(tab, 9s)
  wait(3.5s)
  dip_for(tab, 1s)
}

test "Start over keeps the day's pot, and a new day or an order gets a clean one" {
  set_time_limit(2m)
  tab = open_kitchen()
  go_to_market(tab, "42")
  litter_the_pot(tab)
  before = ledger(tab)
  tab.click("Start over")
  wait(0.4s)
  after = ledger(tab)
  expect after[2] == before[2] > 100 and after[0] + after[1] == before[0] + before[1]
  expect candy_at_bottom(tab) >= 5 and shelved(tab) == 0

  if each(false, true) { go_to_market(tab, "42") } else { choose(tab, "First Taste") }
  wait(0.4s)
  expect ledger(tab)[2] == 0 and candy_at_bottom(tab) == 0
}

test "Start over's Undo brings back the string and its pot, but not the time or a customer" {
  set_time_limit(2m)
  tab = open_kitchen()
  tab.resize(320, 540)  // A small picture is quicker to draw.
  go_to_market(tab, "62")
  wait(7s)  // That makes 3:00 the start of a warm spell, in which the bottom melts.
  tab.press("space")
  wait(29s)
  litter_the_pot(tab)
  dip_for(tab, 2.5s)
  wait(2.4s)
  before = ledger(tab)
  expect clocks(tab)[0] == "3:00" and customers(tab)[1] == "Full River Pebbles"
  tab.click("Start over")
  wait(5s)
  expect ledger(tab)[1] < 150 < before[1] and ledger(tab)[2] < before[2]
  next_in_line = customers(tab)[1]
  tab.click("Undo")
  expect ledger(tab) == before and clocks(tab)[0] == "2:55"
  expect customers(tab)[1] == next_in_line and next_in_line != "Full River Pebbles"
}

test "a string from a day that has ended comes back as free play, even in the same day again" {
  set_time_limit(2m)
  tab = open_kitchen()
  go_to_market(tab, "7")
  dip_for(tab, 3s)
  before = ledger(tab)
  tab.click("Start over")
  if each(false, true) { go_to_market(tab, "7") } else { choose(tab, "Boulders") }
  tab.click("Undo")
  expect not is_at_market(tab) and tab.texts(css(".ticket h2")) == ["Peach special"]
  expect ledger(tab) == before and shelved(tab) == 0
}
