import test_tabs { BrowserTab, TestColor, wait }
import ./helpers {
  candy_at_bottom, dip_for, ledger, litter_the_pot, open_kitchen, spoil_a_hoarfrost, stage,
}

with test_tabs

test "the syrup is drawn green, then blue, then red, as it cools and warms" {
  tab = open_kitchen()
  wait(1.4s)
  cool = tab.color_at(stage, 550.0, 410.0)
  wait(2.6s)
  cold = tab.color_at(stage, 550.0, 410.0)
  wait(6s)
  warm = tab.color_at(stage, 550.0, 410.0)
  expect cool.g > cool.b > cool.r and cold.b > cold.g > cold.r and warm.r > 2 * warm.b
}

// Honey is much redder than the wall behind it, or than cool syrup.
fn is_honey(color: TestColor) -> Bool { color.a > 200 and color.r > color.b + 40 }

// How many of ten points down the side of the string show candy.
fn candy_below(tab: BrowserTab, top: F64) -> Int {
  List.filled_by(10, i => tab.color_at(stage, 649.0, top + 20.0 * F64(i))).count(is_honey)
}

test "the candy is drawn in the pot while it's dipped, and over it afterward" {
  tab = open_kitchen()
  tab.key_down("space")
  wait(6s)
  expect candy_below(tab, 430.0) >= 5 and candy_below(tab, 87.0) == 0
  tab.key_up("space")
  wait(0.8s)
  expect candy_below(tab, 430.0) == 0 and candy_below(tab, 87.0) >= 5
}

test "pieces that are dropped are drawn at the bottom of the pot" {
  set_time_limit(2m)
  tab = open_kitchen()
  dip_for(tab, 6.5s)
  expect candy_at_bottom(tab) == 0
  wait(6.5s)
  dip_for(tab, 10s)
  wait(3s)
  expect ledger(tab)[2] > 100 and candy_at_bottom(tab) >= 5
}

test "undoing a fresh start brings back the pieces at the bottom too" {
  set_time_limit(2m)
  tab = open_kitchen()
  litter_the_pot(tab)
  tab.click("Start over")
  wait(0.4s)
  expect ledger(tab)[2] == 0 and candy_at_bottom(tab) == 0
  tab.click("Undo")
  wait(0.4s)
  expect ledger(tab)[2] > 100
  expect candy_at_bottom(tab) >= 5
}

test "a snapped crystal is drawn at the bottom of the pot" {
  set_time_limit(2m)
  tab = open_kitchen()
  spoil_a_hoarfrost(tab)
  tab.press("x")
  expect candy_at_bottom(tab, left: 570.0) == 0  // This one drifts to the right.
  wait(2.4s)
  expect candy_at_bottom(tab, left: 570.0) >= 3
}
