import random
import test_tabs { css, role, wait }
import ./helpers {
  candy_at_bottom, choose, clocks, customers, dip_for, go_to_market, grow_one_swing, is_at_market,
  ledger, litter_the_pot, open_kitchen, open_market, sellable, shelved, takings,
}

with test_tabs

test "Start over keeps the day's pot, and a new day or an order gets a clean one" {
  set_time_limit(2m)
  tab = open_kitchen()
  go_to_market(tab, "42")
  litter_the_pot(tab)
  before = ledger(tab)
  tab.click("Start over")
  wait(0.4s)
  after = ledger(tab)
  expect after[2] == before[2] > 100 and after[0] + after[1] == before[0] + before[1]
  expect candy_at_bottom(tab) >= 5 and shelved(tab) == 0

  if each(false, true) { go_to_market(tab, "42") } else { choose(tab, "First Taste") }
  tab.click("End the day")
  wait(0.4s)
  expect ledger(tab)[2] == 0 and candy_at_bottom(tab) == 0
}

test "Start over's Undo brings back the string and its pot, but not the time or a customer" {
  set_time_limit(2m)
  tab = open_market("62")
  wait(7s)  // That makes 3:00 the start of a warm spell, in which the bottom melts.
  tab.press("space")
  wait(29s)
  litter_the_pot(tab)
  dip_for(tab, 2.5s)
  wait(2.4s)
  before = ledger(tab)
  expect clocks(tab)[0] == "3:00" and customers(tab)[1] == "Full River Pebbles"
  tab.click("Start over")
  wait(5s)
  expect ledger(tab)[1] < 150 < before[1] and ledger(tab)[2] < before[2]
  next_in_line = customers(tab)[1]
  tab.click("Undo")
  expect ledger(tab) == before and clocks(tab)[0] == "2:55"
  expect customers(tab)[1] == next_in_line and next_in_line != "Full River Pebbles"
}

test "a string from a day that has ended comes back as free play, even in the same day again" {
  set_time_limit(2m)
  tab = open_kitchen()
  go_to_market(tab, "7")
  dip_for(tab, 3s)
  before = ledger(tab)
  tab.click("Start over")
  if each(false, true) { go_to_market(tab, "7") } else { choose(tab, "Boulders") }
  tab.click("End the day")
  tab.click("Undo")
  expect not is_at_market(tab) and tab.texts(css(".ticket h2")) == ["Peach special"]
  expect ledger(tab) == before and shelved(tab) == 0
}

test "a string that's had back by an Undo can be sold, after another has been" {
  set_time_limit(2m)
  tab = open_market("32")  // It opens with two small First Tastes.
  grow_one_swing(tab)
  dip_for(tab, 0.6s)
  tab.click("Start over")
  dip_for(tab, 5.4s)
  tab.press("1")
  expect takings(tab) == 10
  tab.click("Undo")
  expect takings(tab) == 10 and sellable(tab) == [1]
  tab.press("1")
  expect takings(tab) == 20 and shelved(tab) == 2 and not tab.is_visible("Undo")
}

type Move = dip | start_over | new_day | take_order | undo_oldest | undo_newest

test "in and out of the market, a dipped string is on the stove, on the shelf or behind an Undo" {
  set_time_limit(5m)
  tab = open_kitchen()
  go_to_market(tab, "42")
  var rng = random.new(each(1..5)), strings = 0, is_bare = true, has_started = false

  // Even if they were all dips, these would take less time than an Undo stays up.
  for _ in 0..24 {
    move = if rng.chance(0.3) { Move.dip } else { Move.all[rng.below(Move.all.size)] }
    match move {
      :dip => dip_for(tab, 0.4s)
      :start_over => tab.click(role(:button, "Start over"))
      :new_day => go_to_market(tab, "42")
      :take_order => choose(tab, "Boulders")
      :undo_oldest | :undo_newest => {
        if tab.count("Undo") == 0 { continue }
        toast = if move == :undo_oldest { ".toast:last-child" } else { ".toast:first-child" }
        tab.press_in(css("{toast} button", text: "Undo"), "enter")
      }
    }

    if has_started and move is :new_day | :take_order { tab.click("End the day") }
    has_started = is_at_market(tab) and (move == :dip or (has_started and move != :new_day))
    if move == :dip and is_bare { strings += 1 }
    is_bare = move is :start_over | :new_day | :take_order
    expect (if is_bare { 0 } else { 1 }) + shelved(tab) + tab.count("Undo") == strings
  }
}
