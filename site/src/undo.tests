// What an Undo brings back, and for how long.
import random
import test_tabs { BrowserTab, css, role, wait }
import ./helpers {
  choose, clocks, customers, dip_for, go_to_market, grow_first_taste, grow_one_swing, is_at_market,
  ledger, litter_the_pot, open_kitchen, open_market, reopen, sellable, shelved, takings,
  ticket_title,
}

with test_tabs

test "a string that's thrown away by mistake can be had back" {
  tab = open_kitchen()
  dip_for(tab, 4s)
  wait(1s)
  grown = ledger(tab)
  if each(true, false) { tab.click("Start over") } else { choose(tab, "Boulders") }
  expect ledger(tab)[1] < 150 < grown[1]
  tab.click("Undo")
  expect ledger(tab) == grown and ticket_title(tab) == "First Taste"
}

test "an Undo that's pressed once the new string has candy can be undone in turn" {
  set_time_limit(2m)
  tab = open_kitchen()
  dip_for(tab, 0.6s)
  wait(0.6s)
  first = ledger(tab)
  choose(tab, "Boulders")
  dip_for(tab, 4s)
  wait(1s)
  second = ledger(tab)
  tab.click("Undo")
  expect ledger(tab) == first and ticket_title(tab) == "First Taste" and second[1] > 500
  expect tab.is_visible("Undo")
  wait(1s)
  tab.click("Undo")
  expect ledger(tab) == second and ticket_title(tab) == "Boulders"
}

fn expect_undo_to_run_out(tab: BrowserTab) {
  wait(9s)
  expect tab.is_visible("Undo")
  wait(2s)
  expect not tab.is_visible("Undo")
}

test "Start over's Undo lasts ten seconds, and then the old string is gone" {
  set_time_limit(2m)
  tab = open_kitchen()
  dip_for(tab, 3s)
  tab.click("Start over")
  expect_undo_to_run_out(tab)
  expect shelved(tab) == 0 and tab.is_visible("★ Time 0:00 of 0:25")
}

test "an eaten stick's Undo lasts ten seconds, and then only its stars are left" {
  set_time_limit(2m)
  tab = open_kitchen()
  grow_first_taste(tab)
  wait(9s)
  tab.click("Serve it")
  expect tab.name_of(css("dialog .stars")) == "2 stars" and tab.texts(css("dialog dd"))[3] == "0:27"
  tab.press("escape")
  expect tab.texts(css(".ticket h2")) == ["Hoarfrost"]
  tab.click(css(".jar"))
  tab.click("Eat it")
  expect_undo_to_run_out(tab)
  reopen(tab)
  tab.click("Orders")
  expect shelved(tab) == 0 and tab.texts(css(".book h2")) == ["Order book 2 of 24 stars"]
}

test "Start over's Undo brings back the string and its pot, but not the time or a customer" {
  set_time_limit(2m)
  tab = open_market("62")
  wait(7s)  // That makes 3:00 the start of a warm spell, in which the bottom melts.
  tab.press("space")
  wait(29s)
  litter_the_pot(tab)
  dip_for(tab, 2.5s)
  wait(2.4s)
  before = ledger(tab)
  expect clocks(tab)[0] == "3:00" and customers(tab)[1] == "Full River Pebbles"
  tab.click("Start over")
  wait(5s)
  expect ledger(tab)[1] < 150 < before[1] and ledger(tab)[2] < before[2]
  next_in_line = customers(tab)[1]
  tab.click("Undo")
  expect ledger(tab) == before and clocks(tab)[0] == "2:55"
  expect customers(tab)[1] == next_in_line and next_in_line != "Full River Pebbles"
}

test "a string from a day that has ended comes back as free play, even in the same day again" {
  set_time_limit(2m)
  tab = open_kitchen()
  go_to_market(tab, "7")
  dip_for(tab, 3s)
  before = ledger(tab)
  tab.click("Start over")
  if each(false, true) { go_to_market(tab, "7") } else { choose(tab, "Boulders") }
  tab.click("End the day")
  tab.click("Undo")
  expect not is_at_market(tab) and tab.texts(css(".ticket h2")) == ["Peach special"]
  expect ledger(tab) == before and shelved(tab) == 0
}

test "a string that's had back by an Undo can be sold, after another has been" {
  set_time_limit(2m)
  tab = open_market("32")  // It opens with two small First Tastes.
  grow_one_swing(tab)
  dip_for(tab, 0.6s)
  tab.click("Start over")
  dip_for(tab, 5.4s)
  tab.press("1")
  expect takings(tab) == 10
  tab.click("Undo")
  expect takings(tab) == 10 and sellable(tab) == [1]
  tab.press("1")
  expect takings(tab) == 20 and shelved(tab) == 2 and not tab.is_visible("Undo")
}

test "an Undo of the string from before the day ends the day" {
  set_time_limit(2m)
  tab = open_kitchen()
  choose(tab, "Lime")
  grow_first_taste(tab)
  grown = ledger(tab)
  go_to_market(tab, "62")
  has_dipped = each(false, true)
  if has_dipped { dip_for(tab, 1s) }
  tab.click("Undo")
  expect not is_at_market(tab) and tab.texts(css(".ticket h2")) == ["Lime special"]
  expect ledger(tab) == grown and grown[1] >= 1000
  expect shelved(tab) == (if has_dipped { 1 } else { 0 }) and not tab.is_visible("Undo")
}

fn undo(tab: BrowserTab, toast: Str) {
  if tab.count("Undo") > 0 { tab.press_in(css("{toast} button", text: "Undo"), "enter") }
}

type Move = dip | start_over | change_order | shelve | undo_oldest | undo_newest

test "every string that's been dipped is on the stove, on the shelf or behind an Undo" {
  set_time_limit(5m)
  tab = open_kitchen()
  var rng = random.new(each(1..5)), strings = 0

  // Even if they were all dips, these would take less time than an Undo stays up.
  for _ in 0..24 {
    is_bare = tab.is_disabled("Shelve it unfinished")
    match if rng.chance(0.3) { Move.dip } else { Move.all[rng.below(Move.all.size)] } {
      :dip => {
        dip_for(tab, 0.4s)
        if is_bare { strings += 1 }
      }
      :start_over => tab.click(role(:button, "Start over"))
      :change_order => choose(tab, "Boulders")
      :shelve => if not is_bare {
        tab.click("Shelve it unfinished")
        tab.press("escape")
      }
      :undo_oldest => undo(tab, ".toast:last-child")
      :undo_newest => undo(tab, ".toast:first-child")
    }

    on_stove = if tab.is_disabled("Shelve it unfinished") { 0 } else { 1 }
    expect on_stove + shelved(tab) + tab.count("Undo") == strings
  }
}

type MarketMove = dip | start_over | new_day | take_order | undo_oldest | undo_newest

test "in and out of the market, a dipped string is on the stove, on the shelf or behind an Undo" {
  set_time_limit(5m)
  tab = open_kitchen()
  go_to_market(tab, "42")
  var rng = random.new(each(1..5)), strings = 0, is_bare = true, has_started = false

  // Even if they were all dips, these would take less time than an Undo stays up.
  for _ in 0..24 {
    moves = MarketMove.all
    move = if rng.chance(0.3) { MarketMove.dip } else { moves[rng.below(moves.size)] }
    match move {
      :dip => dip_for(tab, 0.4s)
      :start_over => tab.click(role(:button, "Start over"))
      :new_day => go_to_market(tab, "42")
      :take_order => choose(tab, "Boulders")
      :undo_oldest | :undo_newest => {
        if tab.count("Undo") == 0 { continue }
        toast = if move == :undo_oldest { ".toast:last-child" } else { ".toast:first-child" }
        tab.press_in(css("{toast} button", text: "Undo"), "enter")
      }
    }

    if has_started and move is :new_day | :take_order { tab.click("End the day") }
    has_started = is_at_market(tab) and (move == :dip or (has_started and move != :new_day))
    if move == :dip and is_bare { strings += 1 }
    is_bare = move is :start_over | :new_day | :take_order
    expect (if is_bare { 0 } else { 1 }) + shelved(tab) + tab.count("Undo") == strings
  }
}
