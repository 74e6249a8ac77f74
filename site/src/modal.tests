import test_tabs { css, role, wait }
import ./helpers {
  choose, dip, is_at_market, open_kitchen, open_market, question, shelve_unfinished,
}

with test_tabs

test "a Space that's still held when the order book is opened doesn't close it" {
  tab = open_kitchen()
  tab.key_down("space")
  wait(1s)
  tab.click("Orders")
  tab.key_repeat("space")
  tab.key_up("space")
  expect tab.count(role(:dialog)) == 1
}

test "a Space that's still held when a stick is shown doesn't dismiss it" {
  tab = open_kitchen()
  tab.key_down("space")
  wait(2s)
  tab.click("Shelve it unfinished")
  tab.key_repeat("space")
  tab.key_up("space")
  expect tab.is_visible("Back to the stove")
  tab.press("space")
  expect not tab.is_visible("Back to the stove")
}

test "a key that was dipping when any dialog opened presses nothing in it until it's pressed again" {
  set_time_limit(2m)
  (key, opener) = (each("space", "enter"), each(0..3))
  tab = open_kitchen()
  shelve_unfinished(tab)
  tab.focus(dip)
  tab.key_down(key)
  wait(0.6s)
  tab.click([css(".jar"), "Shelve it unfinished", "Orders"][opener])
  for _ in 0..2 { tab.key_repeat(key) }
  tab.key_up(key)
  expect tab.count(role(:dialog)) == 1
  tab.press(key)
  expect tab.count(role(:dialog)) == 0
}

test "a key that's still held doesn't answer the question" {
  set_time_limit(2m)
  (tab, key) = (open_market("62"), each("space", "enter"))
  tab.focus(dip)
  tab.key_down(key)
  wait(0.6s)
  choose(tab, "Hoarfrost")
  for _ in 0..2 { tab.key_repeat(key) }
  tab.key_up(key)
  expect tab.count(question) == 1
  tab.press(key)
  expect tab.count(css("dialog")) == 0 and is_at_market(tab)
}
