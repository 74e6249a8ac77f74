import random
import test_tabs { BrowserTab, becomes_true, css, role, wait }
import ./helpers {
  candy_at_bottom, choose, clocks, customers, dip, dip_for, go_to_market, grow_and_rinse,
  grow_for_sale, grow_one_swing, is_at_market, is_dipped, leading_number, ledger, litter_the_pot,
  open_kitchen, open_market, reopen, shelved, spoil_a_hoarfrost, takings,
}

with test_tabs

test "Start over keeps the day's pot, and a new day or an order gets a clean one" {
  set_time_limit(2m)
  tab = open_kitchen()
  go_to_market(tab, "42")
  litter_the_pot(tab)
  before = ledger(tab)
  tab.click("Start over")
  wait(0.4s)
  after = ledger(tab)
  expect after[2] == before[2] > 100 and after[0] + after[1] == before[0] + before[1]
  expect candy_at_bottom(tab) >= 5 and shelved(tab) == 0

  if each(false, true) { go_to_market(tab, "42") } else { choose(tab, "First Taste") }
  tab.click("End the day")
  wait(0.4s)
  expect ledger(tab)[2] == 0 and candy_at_bottom(tab) == 0
}

test "Start over's Undo brings back the string and its pot, but not the time or a customer" {
  set_time_limit(2m)
  tab = open_market("62")
  wait(7s)  // That makes 3:00 the start of a warm spell, in which the bottom melts.
  tab.press("space")
  wait(29s)
  litter_the_pot(tab)
  dip_for(tab, 2.5s)
  wait(2.4s)
  before = ledger(tab)
  expect clocks(tab)[0] == "3:00" and customers(tab)[1] == "Full River Pebbles"
  tab.click("Start over")
  wait(5s)
  expect ledger(tab)[1] < 150 < before[1] and ledger(tab)[2] < before[2]
  next_in_line = customers(tab)[1]
  tab.click("Undo")
  expect ledger(tab) == before and clocks(tab)[0] == "2:55"
  expect customers(tab)[1] == next_in_line and next_in_line != "Full River Pebbles"
}

test "a string from a day that has ended comes back as free play, even in the same day again" {
  set_time_limit(2m)
  tab = open_kitchen()
  go_to_market(tab, "7")
  dip_for(tab, 3s)
  before = ledger(tab)
  tab.click("Start over")
  if each(false, true) { go_to_market(tab, "7") } else { choose(tab, "Boulders") }
  tab.click("End the day")
  tab.click("Undo")
  expect not is_at_market(tab) and tab.texts(css(".ticket h2")) == ["Peach special"]
  expect ledger(tab) == before and shelved(tab) == 0
}

fn sellable(tab: BrowserTab) -> List<Int> {
  [1, 2, 3].filter(line => tab.is_enabled("Sell to line {line}"))
}

test "a string that suits two customers is sold once, and is kept with its day and its coins" {
  set_time_limit(2m)
  tab = open_market("62")
  expect customers(tab)[..2] == ["Full First Taste", "Full River Pebbles"]
  for key in ["1", "2", "3"] { tab.press(key) }
  expect sellable(tab).is_empty() and shelved(tab) == 0

  for _ in 0..3 { grow_and_rinse(tab) }
  (grains, before) = (ledger(tab)[1], clocks(tab))
  expect sellable(tab) == [1, 2]
  for key in ["3", "ctrl+1", "2", "1"] { tab.press(key) }
  expect takings(tab) == 72 and shelved(tab) == 1 and ledger(tab)[1] < 150
  expect tab.count(role(:dialog)) == 0 and not tab.is_visible("Undo")
  expect customers(tab)[..2] == ["Full First Taste", "Medium River Pebbles"]
  expect clocks(tab) == [before[0], before[1], "1:05", before[3]]
  wait(1.2s)
  expect clocks(tab)[1] < before[1]

  reopen(tab)
  expect tab.texts(css(".jar .sold")) == ["Day 62 72"]
  tab.click(role(:button, "River Pebbles"))
  expect tab.texts(css("dialog .sold")) == ["Sold on market day 62 for 72 coins."]
  expect tab.texts(css("dialog dd"))[0] == grains.with_commas() and tab.count(css(".stars")) == 0
  tab.press("escape")
  tab.click("Orders")
  expect tab.texts(css("dialog h2")) == ["Order book 0 of 24 stars"]
}

test "a line's key sells nothing while Orders is open, wherever the focus is in it" {
  set_time_limit(2m)
  tab = open_market("62")
  grow_for_sale(tab)
  tab.click("Orders")
  tab.press("1")
  tab.focus("Day number")
  tab.press("1")
  expect takings(tab) == 0 and shelved(tab) == 0
  tab.press("escape")
  tab.press("1")
  expect takings(tab) == 18 and shelved(tab) == 1
}

// Day 17 opens with a small First Taste at 9 coins, and then a full one at 15.
test "a string that dropped a big crystal earns no tip, but the next one over that pot can" {
  set_time_limit(2m)
  tab = open_kitchen()
  go_to_market(tab, "17")
  litter_the_pot(tab)
  dip_for(tab, 4s)
  wait(6.5s)
  dip_for(tab, 4s)
  before = ledger(tab)
  expect tab.count(css(".bonus.lost")) == 1
  tab.double_click("Sell to line 1")
  after = ledger(tab)
  expect takings(tab) == 9 and shelved(tab) == 1 and tab.count(css(".bonus.lost")) == 0
  expect after[2] == before[2] > 0 and after[0] + after[1] == before[0] + before[1]
  wait(0.4s)
  expect candy_at_bottom(tab) > 0

  // Space still dips, though the button that has the focus is now off.
  for _ in 0..2 {
    wait(6.5s)
    dip_for(tab, 5.5s)
  }

  tab.click("Sell to line 1")
  expect takings(tab) == 9 + 18 and shelved(tab) == 2
}

test "a string that's had back by an Undo can be sold, after another has been" {
  set_time_limit(2m)
  tab = open_market("32")  // It opens with two small First Tastes.
  grow_one_swing(tab)
  dip_for(tab, 0.6s)
  tab.click("Start over")
  dip_for(tab, 5.4s)
  tab.press("1")
  expect takings(tab) == 10
  tab.click("Undo")
  expect takings(tab) == 10 and sellable(tab) == [1]
  tab.press("1")
  expect takings(tab) == 20 and shelved(tab) == 2 and not tab.is_visible("Undo")
}

test "one finger can sell, and choose a customer, while another holds the string down" {
  set_time_limit(2m)
  tab = open_market("32")
  grow_one_swing(tab)
  tab.finger_down(dip, 20.0, 20.0)
  wait(4s)
  tab.finger_down("Sell to line 1", 10.0, 10.0, finger: 2)
  tab.finger_up(finger: 2)
  wait(0.4s)
  expect takings(tab) == 10 and shelved(tab) == 1
  tab.finger_down("Show the wishes of line 3", 10.0, 10.0, finger: 2)
  tab.finger_up(finger: 2)
  expect tab.texts(css(".chosen h3")) == ["Full Solitaire"]
}

type Move = dip | start_over | new_day | take_order | undo_oldest | undo_newest

test "in and out of the market, a dipped string is on the stove, on the shelf or behind an Undo" {
  set_time_limit(5m)
  tab = open_kitchen()
  go_to_market(tab, "42")
  var rng = random.new(each(1..5)), strings = 0, is_bare = true, has_started = false

  // Even if they were all dips, these would take less time than an Undo stays up.
  for _ in 0..24 {
    move = if rng.chance(0.3) { Move.dip } else { Move.all[rng.below(Move.all.size)] }
    match move {
      :dip => dip_for(tab, 0.4s)
      :start_over => tab.click(role(:button, "Start over"))
      :new_day => go_to_market(tab, "42")
      :take_order => choose(tab, "Boulders")
      :undo_oldest | :undo_newest => {
        if tab.count("Undo") == 0 { continue }
        toast = if move == :undo_oldest { ".toast:last-child" } else { ".toast:first-child" }
        tab.press_in(css("{toast} button", text: "Undo"), "enter")
      }
    }

    if has_started and move is :new_day | :take_order { tab.click("End the day") }
    has_started = is_at_market(tab) and (move == :dip or (has_started and move != :new_day))
    if move == :dip and is_bare { strings += 1 }
    is_bare = move is :start_over | :new_day | :take_order
    expect (if is_bare { 0 } else { 1 }) + shelved(tab) + tab.count("Undo") == strings
  }
}

fn open_spoiled_hoarfrost() -> BrowserTab {
  tab = open_kitchen()
  tab.resize(320, 540)
  choose(tab, "Hoarfrost")
  spoil_a_hoarfrost(tab)
  expect ledger(tab) == [4372, 1628, 0] and tab.texts(css(".wishes b")) == ["105", "1"]
  tab
}

const snapped_once = [4372, 1498, 130]

test "a snap fills a spoiled Hoarfrost at once, and it's served for two stars" {
  set_time_limit(2m)
  tab = open_spoiled_hoarfrost()
  clock = tab.texts(css(".bonuses li, .zone"))
  match each("key", "mouse", "finger") {
    "key" => tab.press("x")
    "mouse" => tab.click("Snap")
    else => tab.tap("Snap")
  }

  // Two specks of frost fall with the large one.
  expect ledger(tab) == snapped_once and tab.texts(css(".wishes b")) == ["103", "0"]
  expect tab.texts(css(".lost")) == ["★ Drop only tiny ones"] and not tab.is_visible("Undo")
  expect tab.texts(css(".bonuses li, .zone")) == clock
  wait(2s)
  expect tab.is_visible("★ Time 0:20 of 0:30")
  tab.click("Serve it")
  expect tab.name_of(css("dialog .stars")) == "2 stars"
}

test "in free play, each snap takes the biggest crystal, until the string is bare" {
  set_time_limit(2m)
  tab = open_kitchen()
  choose(tab, "Lime")
  dip_for(tab, 1s)
  wait(0.8s)
  while ledger(tab)[1] > 0 {
    (before, biggest) = (ledger(tab), leading_number(tab.texts(css(".wishes b"))[3]))
    tab.click("Snap")
    expect ledger(tab) == [before[0], before[1] - biggest, before[2] + biggest] and biggest > 0
  }

  bare = ledger(tab)
  tab.press("x")
  expect tab.is_disabled("Snap") and ledger(tab) == bare and bare[2] > 50
}

test "at the market, X and then 1 sells without the tip, and the next string can earn one" {
  set_time_limit(2m)
  tab = open_market("2")
  spoil_a_hoarfrost(tab)
  expect customers(tab)[0] == "Small Hoarfrost" and sellable(tab).is_empty()
  before = clocks(tab)
  tab.press("x")
  expect sellable(tab) == [1] and tab.count(css(".bonus.lost")) == 1 and clocks(tab) == before
  tab.press("1")
  expect takings(tab) == 15 and ledger(tab)[2] == 130 and tab.count(css(".bonus.lost")) == 0

  // The day has had its first press, but this string hasn't.
  tab.press("x")
  expect ledger(tab)[2] == 130 and tab.is_disabled("Snap")
}

fn expect_no_snap(tab: BrowserTab) {
  before = ledger(tab)
  tab.press("x")
  expect ledger(tab) == before and tab.count(css(".snap:disabled")) == 1
}

test "X does nothing before the first press, with just the tip in the syrup, or in a dialog" {
  set_time_limit(2m)
  tab = open_kitchen()
  tab.set_frame_rate(20)
  wait(1s)
  expect_no_snap(tab)
  tab.key_down("space")
  expect becomes_true(0.2s, () => is_dipped(tab))
  expect_no_snap(tab)
  tab.key_up("space")
  wait(0.6s)

  tab.click("Orders")
  expect_no_snap(tab)
  tab.click(css("dialog h2"))
  expect_no_snap(tab)
  tab.press("escape")
  tab.press("ctrl+x")
  expect ledger(tab)[2] == 0 and tab.is_enabled("Snap")
  tab.press("x")
  expect ledger(tab)[2] > 0
}

test "a key that's held for three seconds snaps only once" {
  set_time_limit(2m)
  (tab, key) = (open_spoiled_hoarfrost(), each("x", "enter"))
  tab.focus("Snap")
  tab.key_down(key)
  for _ in 0..15 {
    wait(0.2s)
    tab.key_repeat(key)
  }

  tab.key_up(key)
  expect ledger(tab)[1] == snapped_once[1]
  tab.press(key)
  expect ledger(tab)[1] == 1410
}

test "after a click on Snap, Space dips and lifts, and doesn't snap again" {
  set_time_limit(2m)
  tab = open_spoiled_hoarfrost()
  tab.click("Snap")
  tab.press("space")
  expect ledger(tab) == snapped_once
  tab.key_down("space")
  wait(0.4s)
  expect is_dipped(tab) and tab.is_disabled("Snap")
  tab.key_up("space")
  wait(0.8s)
  expect not is_dipped(tab) and ledger(tab)[1] > 1410
}

test "Start over's Undo doesn't bring back a snapped crystal, or its star" {
  set_time_limit(2m)
  tab = open_spoiled_hoarfrost()
  tab.press("x")
  tab.click("Start over")
  expect tab.count(css(".lost")) == 0
  tab.click("Undo")
  expect ledger(tab) == snapped_once and tab.texts(css(".lost")) == ["★ Drop only tiny ones"]
}
