import test_tabs { BrowserTab, css, role, wait }
import ./helpers {
  choose, clocks, customers, dip_for, go_to_market, grow_first_taste, is_at_market, ledger,
  open_after_sale, open_kitchen, open_market, shelved, takings,
}

with test_tabs

fn sign(tab: BrowserTab) -> Text { tab.texts(css(".stall h2"))[0] }

test "a day's number fixes its flavor and its customers, who show what they want" {
  tab = open_kitchen()
  go_to_market(tab, "7")
  expect sign(tab) == "Day 7 Peach"
  expect customers(tab) == ["Medium Hoarfrost", "Small Boulders", "Medium Chandelier"]
  expect tab.texts(css(".price")) == ["20", "60", "160"]
  expect clocks(tab) == ["4:00", "1:00", "1:25", "2:15"]
  expect tab.texts(css(".wishes li")) == [
    "Tiny crystals 72 or more 7", "Large crystals none 0",
    "Large crystals 3 or more 0", "Tiny crystals 3 or fewer 7",
    "Grains 2,400 or more {ledger(tab)[1]}", "Large crystals 5 or more 0",
    "Tiny crystals 2 or fewer 7",
  ]
}

test "a day that's given no number has one drawn" {
  tab = open_kitchen()
  go_to_market(tab, "")
  first = sign(tab)
  go_to_market(tab, " ")
  expect first.starts_with("Day ") and sign(tab) != first
}

test "any other number is refused with a sentence, and what's on the stove stays there" {
  set_time_limit(2m)
  tab = open_kitchen()
  dip_for(tab, 3s)
  tab.click("Orders")
  before = ledger(tab)
  for typed in ["0", "10000", "4.5", "abc"] {
    tab.type("Day number", typed)
    expect tab.count(css("dialog [role=alert]")) == 0
    tab.click("Market day")
    expect tab.texts(css("dialog [role=alert]"))
      == ["Type a whole number from 1 to 9999, or leave it blank for any day."]
  }

  tab.press("escape")
  expect ledger(tab) == before and not is_at_market(tab) and not tab.is_visible("Undo")
}

test "no clock moves before the first press, however short, or while Orders is open" {
  set_time_limit(2m)
  tab = open_kitchen()
  go_to_market(tab, "42")
  wait(3s)
  expect clocks(tab) == ["4:00", "1:00", "1:25", "1:35"]
  tab.press("space")
  wait(2.5s)
  expect clocks(tab) == ["3:58", "0:58", "1:23", "1:33"]
  tab.click("Orders")
  wait(3s)
  tab.press("escape")
  expect clocks(tab) == ["3:58", "0:58", "1:23", "1:33"]
  wait(1.2s)
  expect clocks(tab) == ["3:57", "0:57", "1:22", "1:32"]
}

test "the day's clocks wait while a stick is looked at" {
  set_time_limit(2m)
  tab = open_after_sale()
  tab.click(css(".jar"))
  wait(10s)
  tab.click("Put it back")
  expect clocks(tab) == ["3:36", "0:55", "0:41", "1:11"]
  wait(1.2s)
  expect clocks(tab) == ["3:35", "0:54", "0:40", "1:10"]
}

test "eating a sold stick costs no takings, and its Undo doesn't end the day" {
  set_time_limit(2m)
  tab = open_after_sale()
  tab.click(css(".jar"))
  tab.click("Eat it")
  expect tab.is_visible("Crunch. You ate the First Taste.")
  expect shelved(tab) == 0 and takings(tab) == 18
  tab.click("Undo")
  expect tab.texts(css(".jar .sold")) == ["Day 62 18"]
  expect clocks(tab) == ["3:36", "0:55", "0:41", "1:11"] and takings(tab) == 18
  tab.click("Orders")
  expect tab.texts(css(".book h2, .best"))
    == ["Order book 0 of 24 stars", "Best takings: 18 coins, on day 62."]
}

test "taking another job from Orders ends the day, and shelves its candy unsold, just once" {
  set_time_limit(2m)
  tab = open_kitchen()
  go_to_market(tab, "7")
  dip_for(tab, 3s)
  grains = ledger(tab)[1]
  is_new_day = each(false, true)
  if is_new_day { go_to_market(tab, "7") } else { choose(tab, "Boulders") }
  tab.click("End the day")
  expect is_at_market(tab) == is_new_day and ledger(tab)[1] < 150 < grains
  expect shelved(tab) == 1 and not tab.is_visible("Undo")
  tab.click(role(:button, "Peach special"))
  expect tab.texts(css("dialog dd"))[0] == grains.with_commas()
}

test "an Undo of the string from before the day ends the day" {
  set_time_limit(2m)
  tab = open_kitchen()
  choose(tab, "Lime")
  grow_first_taste(tab)
  grown = ledger(tab)
  go_to_market(tab, "62")
  has_dipped = each(false, true)
  if has_dipped { dip_for(tab, 1s) }
  tab.click("Undo")
  expect not is_at_market(tab) and tab.texts(css(".ticket h2")) == ["Lime special"]
  expect ledger(tab) == grown and grown[1] >= 1000
  expect shelved(tab) == (if has_dipped { 1 } else { 0 }) and not tab.is_visible("Undo")
}

test "the browser asks before leaving a day that has started, even with a new string" {
  tab = open_kitchen()
  go_to_market(tab, "42")
  tab.reload()
  expect tab.browser_messages().is_empty()
  go_to_market(tab, "42")
  tab.press("space")
  tab.reload()
  expect tab.browser_messages() == ["Leave site?"] and not is_at_market(tab)
}

test "a face shows whether its customer is hopeful, about to leave or ready to buy" {
  set_time_limit(2m)
  tab = open_market("62")
  face = css(".customer:first-of-type .face")
  tab.press("space")
  wait(44s)
  expect tab.name_of(face) == "They look hopeful"
  wait(1.4s)
  expect tab.name_of(face) == "They look impatient"
  wait(2.6s)
  grow_first_taste(tab)
  expect tab.name_of(face) == "They look delighted"
}

test "a phone shows the wishes of the customer who was tapped" {
  tab = open_market("7")
  expect tab.texts(css(".wishes small")) == ["72 or more", "none"]
  tab.click("Show the wishes of line 2")
  expect tab.texts(css(".wishes small")) == ["3 or more", "3 or fewer"]
}
