// Snapping the biggest crystal off the string, by its key or its button.
import test_tabs { BrowserTab, becomes_true, css, wait }
import ./helpers {
  choose, clocks, customers, dip_for, is_dipped, leading_number, ledger, open_kitchen, open_market,
  sellable, spoil_a_hoarfrost, takings,
}

with test_tabs

fn open_spoiled_hoarfrost() -> BrowserTab {
  tab = open_kitchen()
  tab.resize(320, 540)
  choose(tab, "Hoarfrost")
  spoil_a_hoarfrost(tab)
  expect ledger(tab) == [4372, 1628, 0] and tab.texts(css(".wishes b")) == ["105", "1"]
  tab
}

const snapped_once = [4372, 1498, 130]

test "a snap fills a spoiled Hoarfrost at once, and it's served for two stars" {
  set_time_limit(2m)
  tab = open_spoiled_hoarfrost()
  clock = tab.texts(css(".bonuses li, .zone"))
  match each("key", "mouse", "finger") {
    "key" => tab.press("x")
    "mouse" => tab.click("Snap")
    else => tab.tap("Snap")
  }

  // Two specks of frost fall with the large one.
  expect ledger(tab) == snapped_once and tab.texts(css(".wishes b")) == ["103", "0"]
  expect tab.texts(css(".lost")) == ["★ Drop only tiny ones"] and not tab.is_visible("Undo")
  expect tab.texts(css(".bonuses li, .zone")) == clock
  wait(2s)
  expect tab.is_visible("★ Time 0:20 of 0:30")
  tab.click("Serve it")
  expect tab.name_of(css("dialog .stars")) == "2 stars"
}

test "in free play, each snap takes the biggest crystal, until the string is bare" {
  set_time_limit(2m)
  tab = open_kitchen()
  choose(tab, "Lime")
  dip_for(tab, 1s)
  wait(0.8s)
  while ledger(tab)[1] > 0 {
    (before, biggest) = (ledger(tab), leading_number(tab.texts(css(".wishes b"))[3]))
    tab.click("Snap")
    expect ledger(tab) == [before[0], before[1] - biggest, before[2] + biggest] and biggest > 0
  }

  bare = ledger(tab)
  tab.press("x")
  expect tab.is_disabled("Snap") and ledger(tab) == bare and bare[2] > 50
}

test "at the market, X and then 1 sells without the tip, and the next string can earn one" {
  set_time_limit(2m)
  tab = open_market("2")
  spoil_a_hoarfrost(tab)
  expect customers(tab)[0] == "Small Hoarfrost" and sellable(tab).is_empty()
  before = clocks(tab)
  tab.press("x")
  expect sellable(tab) == [1] and tab.count(css(".bonus.lost")) == 1 and clocks(tab) == before
  tab.press("1")
  expect takings(tab) == 15 and ledger(tab)[2] == 130 and tab.count(css(".bonus.lost")) == 0

  // The day has had its first press, but this string hasn't.
  tab.press("x")
  expect ledger(tab)[2] == 130 and tab.is_disabled("Snap")
}

fn expect_no_snap(tab: BrowserTab) {
  before = ledger(tab)
  tab.press("x")
  expect ledger(tab) == before and tab.count(css(".snap:disabled")) == 1
}

test "X does nothing before the first press, with just the tip in the syrup, or in a dialog" {
  set_time_limit(2m)
  tab = open_kitchen()
  tab.set_frame_rate(20)
  wait(1s)
  expect_no_snap(tab)
  tab.key_down("space")
  expect becomes_true(0.2s, () => is_dipped(tab))
  expect_no_snap(tab)
  tab.key_up("space")
  wait(0.6s)

  tab.click("Orders")
  expect_no_snap(tab)
  tab.click(css("dialog h2"))
  expect_no_snap(tab)
  tab.press("escape")
  tab.press("ctrl+x")
  expect ledger(tab)[2] == 0 and tab.is_enabled("Snap")
  tab.press("x")
  expect ledger(tab)[2] > 0
}

test "a key that's held for three seconds snaps only once" {
  set_time_limit(2m)
  (tab, key) = (open_spoiled_hoarfrost(), each("x", "enter"))
  tab.focus("Snap")
  tab.key_down(key)
  for _ in 0..15 {
    wait(0.2s)
    tab.key_repeat(key)
  }

  tab.key_up(key)
  expect ledger(tab)[1] == snapped_once[1]
  tab.press(key)
  expect ledger(tab)[1] == 1410
}

test "after a click on Snap, Space dips and lifts, and doesn't snap again" {
  set_time_limit(2m)
  tab = open_spoiled_hoarfrost()
  tab.click("Snap")
  tab.press("space")
  expect ledger(tab) == snapped_once
  tab.key_down("space")
  wait(0.4s)
  expect is_dipped(tab) and tab.is_disabled("Snap")
  tab.key_up("space")
  wait(0.8s)
  expect not is_dipped(tab) and ledger(tab)[1] > 1410
}

test "Start over's Undo doesn't bring back a snapped crystal, or its star" {
  set_time_limit(2m)
  tab = open_spoiled_hoarfrost()
  tab.press("x")
  tab.click("Start over")
  expect tab.count(css(".lost")) == 0
  tab.click("Undo")
  expect ledger(tab) == snapped_once and tab.texts(css(".lost")) == ["★ Drop only tiny ones"]
}
