import test_tabs { css, role, wait }
import ./helpers {
  candy_at_bottom, choose, clocks, customers, dip_for, go_to_market, grow_and_rinse, grow_for_sale,
  is_at_market, ledger, litter_the_pot, open_after_sale, open_kitchen, open_market, reopen,
  sellable, shelved, takings, ticket_title,
}

with test_tabs

test "a string that suits two customers is sold once, and is kept with its day and its coins" {
  set_time_limit(2m)
  tab = open_market("62")
  expect customers(tab)[..2] == ["Full First Taste", "Full River Pebbles"]
  for key in ["1", "2", "3"] { tab.press(key) }
  expect sellable(tab).is_empty() and shelved(tab) == 0

  for _ in 0..3 { grow_and_rinse(tab) }
  (grains, before) = (ledger(tab)[1], clocks(tab))
  expect sellable(tab) == [1, 2]
  for key in ["3", "ctrl+1", "2", "1"] { tab.press(key) }
  expect takings(tab) == 72 and shelved(tab) == 1 and ledger(tab)[1] < 150
  expect tab.count(role(:dialog)) == 0 and not tab.is_visible("Undo")
  expect customers(tab)[..2] == ["Full First Taste", "Medium River Pebbles"]
  expect clocks(tab) == [before[0], before[1], "1:05", before[3]]
  wait(1.2s)
  expect clocks(tab)[1] < before[1]

  reopen(tab)
  expect tab.texts(css(".jar .sold")) == ["Day 62 72"]
  tab.click(role(:button, "River Pebbles"))
  expect tab.texts(css("dialog .sold")) == ["Sold on market day 62 for 72 coins."]
  expect tab.texts(css("dialog dd"))[0] == grains.with_commas() and tab.count(css(".stars")) == 0
  tab.press("escape")
  tab.click("Orders")
  expect tab.texts(css("dialog h2")) == ["Order book 0 of 24 stars"]
}

test "a line's key sells nothing while Orders is open, wherever the focus is in it" {
  set_time_limit(2m)
  tab = open_market("62")
  grow_for_sale(tab)
  tab.click("Orders")
  tab.press("1")
  tab.focus("Day number")
  tab.press("1")
  expect takings(tab) == 0 and shelved(tab) == 0
  tab.press("escape")
  tab.press("1")
  expect takings(tab) == 18 and shelved(tab) == 1
}

// Day 17 opens with a small First Taste at 9 coins, and then a full one at 15.
test "a string that dropped a big crystal earns no tip, but the next one over that pot can" {
  set_time_limit(2m)
  tab = open_kitchen()
  go_to_market(tab, "17")
  litter_the_pot(tab)
  dip_for(tab, 4s)
  wait(6.5s)
  dip_for(tab, 4s)
  before = ledger(tab)
  expect tab.count(css(".bonus.lost")) == 1
  tab.double_click("Sell to line 1")
  after = ledger(tab)
  expect takings(tab) == 9 and shelved(tab) == 1 and tab.count(css(".bonus.lost")) == 0
  expect after[2] == before[2] > 0 and after[0] + after[1] == before[0] + before[1]
  wait(0.4s)
  expect candy_at_bottom(tab) > 0

  // Space still dips, though the button that has the focus is now off.
  for _ in 0..2 {
    wait(6.5s)
    dip_for(tab, 5.5s)
  }

  tab.click("Sell to line 1")
  expect takings(tab) == 9 + 18 and shelved(tab) == 2
}

test "eating a sold stick costs no takings, and its Undo doesn't end the day" {
  set_time_limit(2m)
  tab = open_after_sale()
  tab.click(css(".jar"))
  tab.click("Eat it")
  expect tab.is_visible("Crunch. You ate the First Taste.")
  expect shelved(tab) == 0 and takings(tab) == 18
  tab.click("Undo")
  expect tab.texts(css(".jar .sold")) == ["Day 62 18"]
  expect clocks(tab) == ["3:36", "0:55", "0:41", "1:11"] and takings(tab) == 18
  tab.click("Orders")
  expect tab.texts(css(".book h2, .best"))
    == ["Order book 0 of 24 stars", "Best takings: 18 coins, on day 62."]
}

test "taking another job from Orders ends the day, and shelves its candy unsold, just once" {
  set_time_limit(2m)
  tab = open_kitchen()
  go_to_market(tab, "7")
  dip_for(tab, 3s)
  grains = ledger(tab)[1]
  is_new_day = each(false, true)
  if is_new_day { go_to_market(tab, "7") } else { choose(tab, "Boulders") }
  tab.click("End the day")
  expect is_at_market(tab) == is_new_day and ledger(tab)[1] < 150 < grains
  expect shelved(tab) == 1 and not tab.is_visible("Undo")
  tab.click(role(:button, "Peach special"))
  expect tab.texts(css("dialog dd"))[0] == grains.with_commas()
}

test "End the day shelves its candy, keeps its takings and hangs the order over a clean pot" {
  set_time_limit(2m)
  tab = open_after_sale()
  dip_for(tab, 3s)
  choose(tab, "Hoarfrost")
  tab.click("End the day")
  expect tab.count(css("dialog")) == 0 and ticket_title(tab) == "Hoarfrost"
  expect ledger(tab)[1] < 150 and ledger(tab)[2] == 0
  expect shelved(tab) == 2 and tab.count(css(".jar .sold")) == 1
  tab.click("Orders")
  expect tab.texts(css(".best")) == ["Best takings: 18 coins, on day 62."]
}
