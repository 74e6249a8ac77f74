import test_tabs { BrowserTab, TestColor, css, role, wait }
import ./helpers {
  candy_at_bottom, dip, dip_for, is_dipped, ledger, litter_the_pot, open_kitchen, spoil_a_hoarfrost,
  stage,
}

with test_tabs

test "the string is down for as long as Space is held" {
  tab = open_kitchen()
  expect not is_dipped(tab)
  tab.key_down("space")
  wait(2s)
  expect is_dipped(tab) and tab.attribute(dip, "aria-pressed") == "true"
  tab.key_up("space")
  wait(1s)
  expect not is_dipped(tab) and tab.attribute(dip, "aria-pressed") == "false"
}

test "Enter holds the button too" {
  tab = open_kitchen()
  tab.focus(dip)
  tab.key_down("enter")
  wait(1s)
  expect is_dipped(tab)
  tab.key_up("enter")
  wait(1s)
  expect not is_dipped(tab)
}

test "a press on the button or the picture ends when it's let go, even somewhere else" {
  tab = open_kitchen()
  target = each(dip, stage)
  tab.hover(target)
  tab.pointer_down()
  wait(1s)
  tab.point_at(stage, 60.0, 70.0)
  expect is_dipped(tab)
  tab.pointer_up()
  wait(1s)
  expect not is_dipped(tab)
}

test "the string stays down until the last finger or key lets go" {
  set_time_limit(2m)
  tab = open_kitchen()
  tab.finger_down(dip, 20.0, 20.0)
  dip_for(tab, 1s)
  wait(1s)
  expect is_dipped(tab)
  tab.cancel_touch()
  wait(1s)
  expect not is_dipped(tab)
}

test "a finger that slides on the picture keeps the string down, on a phone on its side" {
  set_time_limit(2m)
  tab = open_kitchen()
  tab.resize(844, 390)
  tab.finger_down(stage, 422.0, 200.0)
  wait(1s)
  tab.finger_move(stage, 422.0, 225.0)
  wait(1s)
  expect is_dipped(tab)
}

test "in every layout, a sliding finger keeps the string down unless it scrolls the page" {
  set_time_limit(2m)
  (width, height) = each((390, 700), (667, 331), (1024, 576), (1180, 820))
  tab = open_kitchen()
  tab.resize(width, height)
  for (target, x, y) in [(dip, 60.0, 20.0), (stage, 0.55 * F64(width), 200.0)] {
    for (right, down) in [(40.0, 0.0), (0.0, -40.0)] {
      top = tab.bounding_box(dip).y
      tab.finger_down(target, x, y)
      wait(0.6s)
      tab.finger_move(target, x + right, y + down)
      wait(0.8s)
      has_scrolled = tab.bounding_box(dip).y < top - 10.0
      expect is_dipped(tab) != has_scrolled
      expect has_scrolled == (width == 390 and target == stage and down < 0.0)
      tab.finger_up()
    }
  }
}

test "leaving the tab lifts the string" {
  tab = open_kitchen()
  tab.key_down("space")
  wait(1s)
  tab.hide()
  tab.show()
  wait(1s)
  expect not is_dipped(tab)
}

test "the syrup is drawn green, then blue, then red, as it cools and warms" {
  tab = open_kitchen()
  wait(1.4s)
  cool = tab.color_at(stage, 550.0, 410.0)
  wait(2.6s)
  cold = tab.color_at(stage, 550.0, 410.0)
  wait(6s)
  warm = tab.color_at(stage, 550.0, 410.0)
  expect cool.g > cool.b > cool.r and cold.b > cold.g > cold.r and warm.r > 2 * warm.b
}

// Honey is much redder than the wall behind it, or than cool syrup.
fn is_honey(color: TestColor) -> Bool { color.a > 200 and color.r > color.b + 40 }

// How many of ten points down the side of the string show candy.
fn candy_below(tab: BrowserTab, top: F64) -> Int {
  List.filled_by(10, i => tab.color_at(stage, 649.0, top + 20.0 * F64(i))).count(is_honey)
}

test "the candy is drawn in the pot while it's dipped, and over it afterward" {
  tab = open_kitchen()
  tab.key_down("space")
  wait(6s)
  expect candy_below(tab, 430.0) >= 5 and candy_below(tab, 87.0) == 0
  tab.key_up("space")
  wait(0.8s)
  expect candy_below(tab, 430.0) == 0 and candy_below(tab, 87.0) >= 5
}

test "pieces that are dropped are drawn at the bottom of the pot" {
  set_time_limit(2m)
  tab = open_kitchen()
  dip_for(tab, 6.5s)
  expect candy_at_bottom(tab) == 0
  wait(6.5s)
  dip_for(tab, 10s)
  wait(3s)
  expect ledger(tab)[2] > 100 and candy_at_bottom(tab) >= 5
}

test "undoing a fresh start brings back the pieces at the bottom too" {
  set_time_limit(2m)
  tab = open_kitchen()
  litter_the_pot(tab)
  tab.click("Start over")
  wait(0.4s)
  expect ledger(tab)[2] == 0 and candy_at_bottom(tab) == 0
  tab.click("Undo")
  wait(0.4s)
  expect ledger(tab)[2] > 100
  expect candy_at_bottom(tab) >= 5
}

test "a snapped crystal is drawn at the bottom of the pot" {
  set_time_limit(2m)
  tab = open_kitchen()
  spoil_a_hoarfrost(tab)
  tab.press("x")
  expect candy_at_bottom(tab, left: 570.0) == 0  // This one drifts to the right.
  wait(2.4s)
  expect candy_at_bottom(tab, left: 570.0) >= 3
}

// The notice isn't part of the game's own markup.
fn open_with_notice() -> BrowserTab {
  tab = open_kitchen()
  tab.set_storage_full(true)
  dip_for(tab, 1s)
  tab.click("Shelve it unfinished")
  tab.press("escape")
  wait(1s)
  expect tab.has_text(role(:alert), "couldn't be saved")
  tab
}

test "the string rises when its key is let go on the notice that a save has failed" {
  set_time_limit(2m)
  (tab, key) = (open_with_notice(), each("space", "enter"))
  tab.focus(dip)
  tab.key_down(key)
  wait(1s)
  tab.focus("Dismiss")
  expect is_dipped(tab)
  tab.key_up(key)
  wait(1s)
  expect not is_dipped(tab) and tab.is_visible("Dismiss")
}

type Holder = space | enter | mouse | finger

fn take_hold(tab: BrowserTab, holder: Holder) {
  match holder {
    :space | :enter => {
      tab.focus(dip)
      tab.key_down(holder.name)
    }
    :mouse => {
      tab.point_at(stage, 640.0, 300.0)
      tab.pointer_down()
    }
    :finger => tab.finger_down(dip, 20.0, 20.0)
  }
}

// A pointer slides to the target first, and a key is let go with the focus on it.
fn let_go_at(tab: BrowserTab, holder: Holder, target: Str) {
  tab.focus(target)
  match holder {
    :space | :enter => tab.key_up(holder.name)
    :mouse => {
      tab.point_at(target, 8.0, 8.0)
      tab.pointer_up()
    }
    :finger => {
      tab.finger_move(target, 8.0, 8.0)
      tab.finger_up()
    }
  }
}

fn is_held(tab: BrowserTab) -> Bool { tab.attribute(dip, "aria-pressed") == "true" }

test "the string is held exactly while something holds it, wherever each is let go" {
  set_time_limit(5m)
  (tab, holder) = (open_with_notice(), Holder.all[each(0..4)])
  for target in ["Dismiss", dip, "Sound", "Orders", css(".jar"), css(".shelf ul")] {
    take_hold(tab, holder)
    expect is_held(tab)
    let_go_at(tab, holder, target)
    expect not is_held(tab) and tab.count(css("dialog")) == 0
  }

  for other in Holder.all.filter(it => it != holder) {
    take_hold(tab, other)
    take_hold(tab, holder)
    let_go_at(tab, other, "Dismiss")
    expect is_held(tab)
    let_go_at(tab, holder, "Dismiss")
    expect not is_held(tab)
  }
}
