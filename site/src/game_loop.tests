import test_tabs { css, wait }
import ./helpers {
  clocks, dip_for, go_to_market, is_dipped, ledger, open_after_sale, open_kitchen,
  shelve_unfinished,
}

with test_tabs

test "the stove and the order's time both wait while the order book is open" {
  set_time_limit(2m)
  tab = open_kitchen()
  dip_for(tab, 2.5s)
  tab.click("Orders")
  before = tab.texts(css(".zone, .bonuses li, .ledger dd"))
  wait(3s)
  expect tab.texts(css(".zone, .bonuses li, .ledger dd")) == before
}

test "the stove waits while a stick is looked at, and a held key doesn't stick" {
  tab = open_kitchen()
  shelve_unfinished(tab)
  tab.key_down("space")
  wait(1s)
  tab.click(css(".jar"))
  tab.key_up("space")
  before = (ledger(tab), tab.texts(css(".zone")))
  wait(2s)
  expect (ledger(tab), tab.texts(css(".zone"))) == before
  tab.click("Put it back")
  wait(1s)
  expect not is_dipped(tab) and tab.texts(css(".zone")) != before.1
}

test "no clock moves before the first press, however short, or while Orders is open" {
  set_time_limit(2m)
  tab = open_kitchen()
  go_to_market(tab, "42")
  wait(3s)
  expect clocks(tab) == ["4:00", "1:00", "1:25", "1:35"]
  tab.press("space")
  wait(2.5s)
  expect clocks(tab) == ["3:58", "0:58", "1:23", "1:33"]
  tab.click("Orders")
  wait(3s)
  tab.press("escape")
  expect clocks(tab) == ["3:58", "0:58", "1:23", "1:33"]
  wait(1.2s)
  expect clocks(tab) == ["3:57", "0:57", "1:22", "1:32"]
}

test "the day's clocks wait while a stick is looked at" {
  set_time_limit(2m)
  tab = open_after_sale()
  tab.click(css(".jar"))
  wait(10s)
  tab.click("Put it back")
  expect clocks(tab) == ["3:36", "0:55", "0:41", "1:11"]
  wait(1.2s)
  expect clocks(tab) == ["3:35", "0:54", "0:40", "1:10"]
}
