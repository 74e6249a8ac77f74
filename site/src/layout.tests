// What's in view, and what's clear of what, in windows of each size.
import test_tabs { BoundingBox, BrowserTab, css, role, wait }
import ./helpers {
  choose, dip, dip_for, expect_in_view, go_to_market, grow_first_taste, is_inside, open_kitchen,
  open_market, resize, stage,
}

with test_tabs

test "the order and the button are both in view, on a phone, a tablet and a small laptop" {
  set_time_limit(2m)
  (width, height) =
    each((375, 553), (360, 720), (820, 1100), (844, 700), (900, 700), (1024, 577), (1366, 640))
  tab = open_kitchen()
  tab.resize(width, height)
  choose(tab, "Chandelier")
  expect not tab.overflows_horizontally(css("html"))
    and not tab.overflows_horizontally(css(".ticket"))
  expect is_inside(tab.bounding_box("Sound"), tab.bounding_box(css(".masthead")))
  for target in [dip, css(".ticket h2"), "Start over"] {
    box = tab.bounding_box(target)
    expect box.y >= 0.0 and box.y + box.height <= F64(height)
  }
}

// The shorter ones are what's left under a browser's own bars.
const sideways_phones = [
  (844, 390), (844, 340), (932, 430), (740, 360), (667, 375), (667, 331), (568, 320),
]

test "on a phone on its side, or in a short window, the whole game is in view without scrolling" {
  set_time_limit(2m)
  tab = open_kitchen()
  dip_for(tab, 1s)
  tab.click("Shelve it unfinished")
  tab.press("escape")
  choose(tab, "Chandelier")  // It has the most wishes.
  for (width, height) in sideways_phones[..] + [(1024, 481), (1024, 576), (1366, 640)] {
    window = resize(tab, width, height)
    expect_in_view(tab, window, ".masthead", ["h1", "button"])
    expect_in_view(tab, window, ".ticket", ["h2", ".wishes li", ".bonuses li", "button"])
    expect_in_view(tab, window, ".shelf", ["h2", ".jar"])
    expect_in_view(tab, window, ".controls", [".zone", "meter", ".forecast", ".advice", ".dip"])
    expect_in_view(tab, window, ".ledger", ["dd"])

    // No part covers another, or the string and the pot, which is 0.38 of the scene's height
    // across.
    pot = BoundingBox {
      ..window,
      x: window.width / 2.0 - 0.19 * window.height,
      width: 0.38 * window.height,
    }

    parts = [pot] + tab.bounding_boxes(css(".masthead, .ticket, .ledger, .shelf, .controls"))
    for i, part in parts { expect not parts[..i].any(other => other.overlaps(part)) }
    expect is_inside(tab.bounding_box(stage), window)
  }
}

test "on a phone on its side, the ledger's labels stand apart, and inside it" {
  set_time_limit(2m)
  tab = open_kitchen()
  for (width, height) in sideways_phones[..] + [(568, 426), (640, 360), (700, 320), (768, 576)] {
    expect_in_view(tab, resize(tab, width, height), ".ledger", ["dt"])
    labels = tab.bounding_boxes(css(".ledger dt"))
    for i in 1..3 {
      expect labels[i].x - (labels[i - 1].x + labels[i - 1].width) >= 12.0
    }
  }
}

// These lie on both sides of each size at which the style sheets change the layout.
test "in any window from 320 by 540, all that's needed to fill an order is in view" {
  set_time_limit(3m)
  width = each(320, 390, 545, 577, 720, 832, 833, 960)
  tab = open_kitchen()
  choose(tab, "Chandelier")
  for height in [540, 576, 577, 640, 704, 705, 736, 737, 768, 769, 900] {
    window = resize(tab, width, height)
    expect_in_view(tab, window, ".ticket", ["h2", ".wishes li", ".bonuses li", "button"])
    expect_in_view(tab, window, ".controls", [".zone", "meter", ".forecast", ".advice", ".dip"])
  }
}

// A snap has no Undo, so a thumb that's a little off the dip button mustn't land on it.
fn expect_snap_in_view(tab: BrowserTab, window: BoundingBox, part: Str) {
  expect_in_view(tab, window, part, [".snap"])
  (snap, button) = (tab.bounding_box("Snap"), tab.bounding_box(dip))
  reach = BoundingBox {
    x: button.x - 80.0,
    y: button.y - 80.0,
    width: button.width + 160.0,
    height: button.height + 160.0,
  }

  expect not snap.overlaps(reach) and snap.width >= 36.0 and snap.height >= 26.0
  expect not tab.bounding_boxes(css(".toast")).any(toast => toast.overlaps(snap))
}

// These are the smallest of each layout, where the buttons have the least room.
const tight_windows = [
  (320, 540), (545, 540), (577, 577), (720, 540), (832, 577), (833, 577), (833, 737), (960, 577),
  (568, 320), (568, 340), (568, 360), (568, 426), (620, 320), (642, 481), (667, 331), (1024, 481),
]

test "Snap is in view on every kind of ticket, and clear of the dip button and of an Undo" {
  set_time_limit(3m)
  tab = open_kitchen(has_touch: each(false, true))
  tab.resize(320, 540)
  dip_for(tab, 0.6s)
  choose(tab, each("Hoarfrost", "Chandelier", "Lime"))
  for (width, height) in tight_windows {
    window = resize(tab, width, height)
    expect_snap_in_view(tab, window, ".ticket")
    expect_in_view(tab, window, ".ticket", ["button"])
    expect not tab.overflows_horizontally(css(".ticket")) and tab.count("Undo") == 1
  }
}

// This day has the longest names and the most wishes. Two Undos are up.
fn open_busy_market(has_touch: Bool) -> BrowserTab {
  tab = open_market("9855", has_touch: has_touch)
  tab.click("Show the wishes of line 3")
  for _ in 0..2 {
    dip_for(tab, 0.6s)
    tab.click(role(:button, "Start over"))
  }

  tab
}

fn expect_market_in_view(tab: BrowserTab, width: Int, height: Int) {
  window = resize(tab, width, height)
  is_phone = width <= 576 or height <= 480
  wishes = if is_phone { ".chosen .wishes li" } else { ".wishes li" }
  parts = [
    "h2",
    ".clock",
    ".till",
    ".face",
    "h3",
    ".price",
    ".wait",
    ".sell",
    wishes,
    "footer button",
  ]
  expect_in_view(tab, window, ".stall", parts)
  expect_snap_in_view(tab, window, ".stall")
  expect_in_view(tab, window, ".controls", [".forecast", ".dip"])
  expect tab.texts(css(".wishes li")).size == if is_phone { 3 } else { 7 }
  expect not tab.overflows_horizontally(css(".stall"))

  // Nothing runs into its neighbor, or is under an Undo.
  expect tab.count("Undo") == 2
  boxes = tab.bounding_boxes(
    css(".stall :is(h2, .clock, .till, .face, h3, .price, .wait, .sell), .forecast, .dip, .toast")
  )
  for i, box in boxes { expect not boxes[..i].any(other => other.overlaps(box)) }
}

test "in any window from 320 by 540, all that's needed at the market is in view" {
  set_time_limit(3m)
  (width, has_touch) = (each(320, 390, 545, 577, 720, 832, 833, 960), each(false, true))
  tab = open_busy_market(has_touch)
  for height in [540, 576, 577, 640, 704, 705, 736, 737, 900] {
    expect_market_in_view(tab, width, height)
  }
}

test "on a phone on its side, all that's needed at the market is in view" {
  set_time_limit(2m)
  tab = open_busy_market(each(false, true))
  for (width, height) in sideways_phones[..]
      + [(568, 340), (568, 360), (568, 426), (640, 480), (642, 481), (1024, 481), (1366, 640)] {
    expect_market_in_view(tab, width, height)
  }
}

test "on a phone on its side, a stick can be served and put away without scrolling" {
  set_time_limit(2m)
  tab = open_kitchen()
  _ = resize(tab, 844, 390)
  grow_first_taste(tab)
  wait(9s)  // A slow order has a second button, to try again.
  for (width, height) in sideways_phones {
    window = resize(tab, width, height)
    expect is_inside(tab.bounding_box("Serve it"), window)
  }

  tab.click("Serve it")
  for (width, height) in sideways_phones {
    expect_in_view(tab, resize(tab, width, height), "dialog", [
      "canvas", "h2", ".stars", "dd", "button",
    ])
  }
}

test "Close is at the top right of the order book, even on the narrowest phone" {
  set_time_limit(2m)
  tab = open_kitchen(has_touch: each(false, true))
  tab.click("Orders")
  for width in [320, 340, 390, 960] {
    _ = resize(tab, width, 540)
    (header, title) = (tab.bounding_box(css("dialog header")), tab.bounding_box(css("dialog h2")))
    close = tab.bounding_box("Close")
    expect close.x >= title.x + title.width and is_inside(close, tab.bounding_box(css("dialog")))

    // Stet's look sets it a little way into the dialog's padding.
    expect close.y <= header.y and close.x + close.width >= header.x + header.width
    expect not tab.overflows_horizontally(css("dialog"))
  }
}

test "the question and its buttons are in view on the smallest phones, and clear of an Undo" {
  set_time_limit(2m)
  tab = open_kitchen(has_touch: each(false, true))
  go_to_market(tab, "9855")
  dip_for(tab, 0.6s)
  tab.click("Start over")
  choose(tab, "Hoarfrost")
  for (width, height) in [(320, 540), (568, 320)] {
    expect_in_view(tab, resize(tab, width, height), "[role=alertdialog]", [
      "h2",
      "p",
      "button:not(.toast *)",
    ])
    undo = tab.bounding_box(css(".toast"))
    expect not ["Keep selling", "End the day"].any(label => tab.bounding_box(label).overlaps(undo))
  }
}
