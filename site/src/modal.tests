import test_tabs { css, role, wait }
import ./helpers {
  choose, dip, is_at_market, open_kitchen, open_market, question, reopen, shelve_unfinished,
}

with test_tabs

test "a key that was dipping when any dialog opened presses nothing in it until it's pressed again" {
  set_time_limit(2m)
  (key, is_on_button) = each(("space", false), ("space", true), ("enter", true))
  (opener, closer) = each(
    (css(".jar"), "Put it back"),
    ("Shelve it unfinished", "Back to the stove"),
    ("Orders", "Close"),
  )
  tab = open_kitchen()
  shelve_unfinished(tab)
  if is_on_button { tab.focus(dip) } else { reopen(tab) }  // A new page has nothing in focus.
  tab.key_down(key)
  wait(0.6s)
  tab.click(opener)
  for _ in 0..2 { tab.key_repeat(key) }
  tab.key_up(key)
  expect tab.count(role(:dialog)) == 1 and tab.is_visible(closer)
  tab.press(key)
  expect tab.count(role(:dialog)) == 0
}

test "a key that's still held doesn't answer the question" {
  set_time_limit(2m)
  (tab, key) = (open_market("62"), each("space", "enter"))
  tab.focus(dip)
  tab.key_down(key)
  wait(0.6s)
  choose(tab, "Hoarfrost")
  for _ in 0..2 { tab.key_repeat(key) }
  tab.key_up(key)
  expect tab.count(question) == 1
  tab.press(key)
  expect tab.count(css("dialog")) == 0 and is_at_market(tab)
}
