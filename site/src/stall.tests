import test_tabs { css, wait }
import ./helpers {
  choose, clocks, customers, dip, dip_for, go_to_market, grow_first_taste, grow_one_swing,
  is_at_market, ledger, open_after_sale, open_kitchen, open_market, shelved, stall_title, takings,
}

with test_tabs

test "a day's number fixes its flavor and its customers, who show what they want" {
  tab = open_kitchen()
  go_to_market(tab, "7")
  expect stall_title(tab) == "Day 7 Peach"
  expect customers(tab) == ["Medium Hoarfrost", "Small Boulders", "Medium Chandelier"]
  expect tab.texts(css(".price")) == ["20", "60", "160"]
  expect clocks(tab) == ["4:00", "1:00", "1:25", "2:15"]
  expect tab.texts(css(".wishes li")) == [
    "Tiny crystals 72 or more 7", "Large crystals none 0",
    "Large crystals 3 or more 0", "Tiny crystals 3 or fewer 7",
    "Grains 2,400 or more {ledger(tab)[1]}", "Large crystals 5 or more 0",
    "Tiny crystals 2 or fewer 7",
  ]
}

test "no clock moves before the first press, however short, or while Orders is open" {
  set_time_limit(2m)
  tab = open_kitchen()
  go_to_market(tab, "42")
  wait(3s)
  expect clocks(tab) == ["4:00", "1:00", "1:25", "1:35"]
  tab.press("space")
  wait(2.5s)
  expect clocks(tab) == ["3:58", "0:58", "1:23", "1:33"]
  tab.click("Orders")
  wait(3s)
  tab.press("escape")
  expect clocks(tab) == ["3:58", "0:58", "1:23", "1:33"]
  wait(1.2s)
  expect clocks(tab) == ["3:57", "0:57", "1:22", "1:32"]
}

test "the day's clocks wait while a stick is looked at" {
  set_time_limit(2m)
  tab = open_after_sale()
  tab.click(css(".jar"))
  wait(10s)
  tab.click("Put it back")
  expect clocks(tab) == ["3:36", "0:55", "0:41", "1:11"]
  wait(1.2s)
  expect clocks(tab) == ["3:35", "0:54", "0:40", "1:10"]
}

test "an Undo of the string from before the day ends the day" {
  set_time_limit(2m)
  tab = open_kitchen()
  choose(tab, "Lime")
  grow_first_taste(tab)
  grown = ledger(tab)
  go_to_market(tab, "62")
  has_dipped = each(false, true)
  if has_dipped { dip_for(tab, 1s) }
  tab.click("Undo")
  expect not is_at_market(tab) and tab.texts(css(".ticket h2")) == ["Lime special"]
  expect ledger(tab) == grown and grown[1] >= 1000
  expect shelved(tab) == (if has_dipped { 1 } else { 0 }) and not tab.is_visible("Undo")
}

test "the browser asks before leaving a day that has started, even with a new string" {
  tab = open_kitchen()
  go_to_market(tab, "42")
  tab.reload()
  expect tab.browser_messages().is_empty()
  go_to_market(tab, "42")
  tab.press("space")
  tab.reload()
  expect tab.browser_messages() == ["Leave site?"] and not is_at_market(tab)
}

test "a face shows whether its customer is hopeful, about to leave or ready to buy" {
  set_time_limit(2m)
  tab = open_market("62")
  face = css(".customer:first-of-type .face")
  tab.press("space")
  wait(44s)
  expect tab.name_of(face) == "They look hopeful"
  wait(1.4s)
  expect tab.name_of(face) == "They look impatient"
  wait(2.6s)
  grow_first_taste(tab)
  expect tab.name_of(face) == "They look delighted"
}

test "a phone shows the wishes of the customer who was tapped" {
  tab = open_market("7")
  expect tab.texts(css(".wishes small")) == ["72 or more", "none"]
  tab.click("Show the wishes of line 2")
  expect tab.texts(css(".wishes small")) == ["3 or more", "3 or fewer"]
}

test "one finger can sell, and choose a customer, while another holds the string down" {
  set_time_limit(2m)
  tab = open_market("32")
  grow_one_swing(tab)
  tab.finger_down(dip, 20.0, 20.0)
  wait(4s)
  tab.finger_down("Sell to line 1", 10.0, 10.0, finger: 2)
  tab.finger_up(finger: 2)
  wait(0.4s)
  expect takings(tab) == 10 and shelved(tab) == 1
  tab.finger_down("Show the wishes of line 3", 10.0, 10.0, finger: 2)
  tab.finger_up(finger: 2)
  expect tab.texts(css(".chosen h3")) == ["Full Solitaire"]
}
