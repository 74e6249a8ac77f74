import test_tabs { css, role, wait }
import ./helpers {
  candy_at_bottom, choose, dip_for, go_to_market, is_at_market, ledger, litter_the_pot,
  open_kitchen, reopen, shelve_unfinished, shelved,
}

with test_tabs

test "a new string gets a fresh pot, but the stove goes on where it was" {
  set_time_limit(2m)
  tab = open_kitchen()
  dip_for(tab, 4s)
  expect ledger(tab)[1] > 150 and tab.texts(css(".zone")) == ["36 °C, cold"]
  tab.click("Start over")
  expect ledger(tab)[1] < 150 and ledger(tab)[2] == 0
  expect tab.texts(css(".zone")) == ["36 °C, cold"] and tab.is_visible("★ Time 0:00 of 0:25")
}

test "Start over keeps the day's pot, and a new day or an order gets a clean one" {
  set_time_limit(2m)
  tab = open_kitchen()
  go_to_market(tab, "42")
  litter_the_pot(tab)
  before = ledger(tab)
  tab.click("Start over")
  wait(0.4s)
  after = ledger(tab)
  expect after[2] == before[2] > 100 and after[0] + after[1] == before[0] + before[1]
  expect candy_at_bottom(tab) >= 5 and shelved(tab) == 0

  if each(false, true) { go_to_market(tab, "42") } else { choose(tab, "First Taste") }
  tab.click("End the day")
  wait(0.4s)
  expect ledger(tab)[2] == 0 and candy_at_bottom(tab) == 0
}

test "the browser asks before a reload takes the candy on the stove, and at no other time" {
  set_time_limit(2m)
  tab = open_kitchen()
  reopen(tab)
  shelve_unfinished(tab)
  wait(1s)
  reopen(tab)
  expect tab.browser_messages().is_empty()

  dip_for(tab, 2s)
  if each(false, true) {
    tab.click(role(:button, "Start over"))
    tab.click("Undo")
  }

  tab.reload()
  expect tab.browser_messages() == ["Leave site?"]
}

test "the browser asks before leaving a day that has started, even with a new string" {
  tab = open_kitchen()
  go_to_market(tab, "42")
  tab.reload()
  expect tab.browser_messages().is_empty()
  go_to_market(tab, "42")
  tab.press("space")
  tab.reload()
  expect tab.browser_messages() == ["Leave site?"] and not is_at_market(tab)
}
