import test_tabs { BrowserTab, css, role, wait }
import ./helpers { dip, dip_for, is_dipped, open_kitchen, shelve_unfinished, stage }

with test_tabs

test "the string is down for as long as Space is held" {
  tab = open_kitchen()
  expect not is_dipped(tab)
  tab.key_down("space")
  wait(2s)
  expect is_dipped(tab) and tab.attribute(dip, "aria-pressed") == "true"
  tab.key_up("space")
  wait(1s)
  expect not is_dipped(tab) and tab.attribute(dip, "aria-pressed") == "false"
}

test "Enter holds the button too" {
  tab = open_kitchen()
  tab.focus(dip)
  tab.key_down("enter")
  wait(1s)
  expect is_dipped(tab)
  tab.key_up("enter")
  wait(1s)
  expect not is_dipped(tab)
}

test "a press on the button or the picture ends when it's let go, even somewhere else" {
  tab = open_kitchen()
  target = each(dip, stage)
  tab.hover(target)
  tab.pointer_down()
  wait(1s)
  tab.point_at(stage, 60.0, 70.0)
  expect is_dipped(tab)
  tab.pointer_up()
  wait(1s)
  expect not is_dipped(tab)
}

test "the string stays down until the last finger or key lets go" {
  set_time_limit(2m)
  tab = open_kitchen()
  tab.finger_down(dip, 20.0, 20.0)
  dip_for(tab, 1s)
  wait(1s)
  expect is_dipped(tab)
  tab.cancel_touch()
  wait(1s)
  expect not is_dipped(tab)
}

test "a finger that slides on the picture keeps the string down, on a phone on its side" {
  set_time_limit(2m)
  tab = open_kitchen()
  tab.resize(844, 390)
  tab.finger_down(stage, 422.0, 200.0)
  wait(1s)
  tab.finger_move(stage, 422.0, 225.0)
  wait(1s)
  expect is_dipped(tab)
}

test "in every layout, a sliding finger keeps the string down unless it scrolls the page" {
  set_time_limit(2m)
  (width, height) = each((390, 700), (667, 331), (1024, 576), (1180, 820))
  tab = open_kitchen()
  tab.resize(width, height)
  for (target, x, y) in [(dip, 60.0, 20.0), (stage, 0.55 * F64(width), 200.0)] {
    for (right, down) in [(40.0, 0.0), (0.0, -40.0)] {
      top = tab.bounding_box(dip).y
      tab.finger_down(target, x, y)
      wait(0.6s)
      tab.finger_move(target, x + right, y + down)
      wait(0.8s)
      has_scrolled = tab.bounding_box(dip).y < top - 10.0
      expect is_dipped(tab) != has_scrolled
      expect has_scrolled == (width == 390 and target == stage and down < 0.0)
      tab.finger_up()
    }
  }
}

test "leaving the tab lifts the string" {
  tab = open_kitchen()
  tab.key_down("space")
  wait(1s)
  tab.hide()
  tab.show()
  wait(1s)
  expect not is_dipped(tab)
}

test "after a click on a toggle, Space dips and doesn't press it again" {
  tab = open_kitchen()
  tab.click("Sound")
  dip_for(tab, 1s)
  expect is_dipped(tab) and tab.attribute("Sound", "aria-pressed") == "false"
}

test "Space still dips once the button that had the focus has gone" {
  set_time_limit(2m)
  tab = open_kitchen()
  shelve_unfinished(tab)
  tab.click(css(".jar"))
  tab.click("Eat it")
  if each(true, false) { tab.click("Undo") }
  dip_for(tab, 1s)
  expect is_dipped(tab)
}

// The notice isn't part of the game's own markup.
fn open_with_notice() -> BrowserTab {
  tab = open_kitchen()
  tab.set_storage_full(true)
  dip_for(tab, 1s)
  tab.click("Shelve it unfinished")
  tab.press("escape")
  wait(1s)
  expect tab.has_text(role(:alert), "couldn't be saved")
  tab
}

test "the string rises when its key is let go on the notice that a save has failed" {
  set_time_limit(2m)
  (tab, key) = (open_with_notice(), each("space", "enter"))
  tab.focus(dip)
  tab.key_down(key)
  wait(1s)
  tab.focus("Dismiss")
  expect is_dipped(tab)
  tab.key_up(key)
  wait(1s)
  expect not is_dipped(tab) and tab.is_visible("Dismiss")
}

type Holder = space | enter | mouse | finger

fn take_hold(tab: BrowserTab, holder: Holder) {
  match holder {
    :space | :enter => {
      tab.focus(dip)
      tab.key_down(holder.name)
    }
    :mouse => {
      tab.point_at(stage, 640.0, 300.0)
      tab.pointer_down()
    }
    :finger => tab.finger_down(dip, 20.0, 20.0)
  }
}

// A pointer slides to the target first, and a key is let go with the focus on it.
fn let_go_at(tab: BrowserTab, holder: Holder, target: Str) {
  tab.focus(target)
  match holder {
    :space | :enter => tab.key_up(holder.name)
    :mouse => {
      tab.point_at(target, 8.0, 8.0)
      tab.pointer_up()
    }
    :finger => {
      tab.finger_move(target, 8.0, 8.0)
      tab.finger_up()
    }
  }
}

fn is_held(tab: BrowserTab) -> Bool { tab.attribute(dip, "aria-pressed") == "true" }

test "the string is held exactly while something holds it, wherever each is let go" {
  set_time_limit(5m)
  (tab, holder) = (open_with_notice(), Holder.all[each(0..4)])
  for target in ["Dismiss", dip, "Sound", "Orders", css(".jar"), css(".shelf ul")] {
    take_hold(tab, holder)
    expect is_held(tab)
    let_go_at(tab, holder, target)
    expect not is_held(tab) and tab.count(css("dialog")) == 0
  }

  for other in Holder.all.filter(it => it != holder) {
    take_hold(tab, other)
    take_hold(tab, holder)
    let_go_at(tab, other, "Dismiss")
    expect is_held(tab)
    let_go_at(tab, holder, "Dismiss")
    expect not is_held(tab)
  }
}
