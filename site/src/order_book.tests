import test_tabs { BrowserTab, css, wait }
import ./helpers {
  choose, clocks, dip_for, go_to_market, is_at_market, is_dipped, ledger, open_after_sale,
  open_kitchen, open_market, question, shelved, stall_title, takings, ticket_title,
}

with test_tabs

test "any order can be chosen, and its ticket says what it needs" {
  tab = open_kitchen()
  choose(tab, "Chandelier")
  expect tab.texts(css(".wishes small")) == ["3,000 or more", "6 or more", "2 or fewer"]
  expect tab.texts(css(".wishes b")) == ["{ledger(tab)[1]}", "0", "7"]
  expect not tab.is_visible("Undo")
}

test "a day that's given no number has one drawn" {
  tab = open_kitchen()
  go_to_market(tab, "")
  first = stall_title(tab)
  go_to_market(tab, " ")
  expect first.starts_with("Day ") and stall_title(tab) != first
}

test "any other number is refused with a sentence, and what's on the stove stays there" {
  set_time_limit(2m)
  tab = open_kitchen()
  dip_for(tab, 3s)
  tab.click("Orders")
  before = ledger(tab)
  for typed in ["0", "10000", "4.5", "abc"] {
    tab.type("Day number", typed)
    expect tab.count(css("dialog [role=alert]")) == 0
    tab.click("Market day")
    expect tab.texts(css("dialog [role=alert]"))
      == ["Type a whole number from 1 to 9999, or leave it blank for any day."]
  }

  tab.press("escape")
  expect ledger(tab) == before and not is_at_market(tab) and not tab.is_visible("Undo")
}

// Everything that a day has to lose.
fn state_of_day(tab: BrowserTab) -> List<Text> {
  tab.texts(css(".stall, .ledger dd, .zone, .shelf"))
}

test "the book asks before it ends a day, and Keep selling or Escape goes back to it as it was" {
  set_time_limit(3m)
  tab = open_after_sale()
  before = state_of_day(tab)
  for choice in ["Hoarfrost", "Lime", "Market day"] {
    for is_by_key in [false, true] {
      choose(tab, choice)
      expect tab.has_text(question, "day 62") and tab.has_text(question, "18 coins")
      expect tab.is_focused("Keep selling")
      wait(10s)
      if is_by_key { tab.press("escape") } else { tab.click("Keep selling") }
      expect tab.count(css("dialog")) == 0 and state_of_day(tab) == before
    }
  }

  dip_for(tab, 1.2s)
  expect is_dipped(tab) and clocks(tab)[0] == "3:35"
}

test "a refused number asks nothing, and one with leading zeros asks and then opens its day" {
  set_time_limit(2m)
  tab = open_after_sale()
  tab.click("Orders")
  tab.type("Day number", "0")
  tab.press("enter")
  expect tab.has_text(css(".book [role=alert]"), "from 1 to 9999") and tab.count(question) == 0
  tab.type("Day number", "007")
  tab.press("enter")
  expect tab.has_text(question, "day 62") and tab.has_text(question, "18 coins")
  tab.click("End the day")
  expect tab.texts(css(".stall h2")) == ["Day 7"] and takings(tab) == 0
  expect clocks(tab) == ["4:00", "1:00", "1:25", "2:15"] and shelved(tab) == 1
}

test "a second tap on Orders, on a phone, doesn't end the day" {
  set_time_limit(2m)
  tab = open_kitchen()
  tab.resize(390, 664)
  go_to_market(tab, "62")
  dip_for(tab, 1s)
  orders = tab.bounding_box("Orders")
  tab.tap("Orders")
  wait(0.6s)
  book = tab.bounding_box(css(".book"))
  tab.finger_down(css(".book"), orders.x + 20.0 - book.x, orders.y + 15.0 - book.y)
  tab.finger_up()
  expect is_at_market(tab) and tab.is_visible("Keep selling")
}

test "no button in the book ends a day by itself, from the day's first press on" {
  set_time_limit(3m)
  tab = open_market("7")
  match each("tap", "dip", "new string") {
    "tap" => tab.press("space")
    "dip" => dip_for(tab, 1s)
    else => {
      dip_for(tab, 1s)
      tab.click("Start over")
      tab.click("Dismiss")
    }
  }

  before = state_of_day(tab)
  buttons = ["header button", ".market button"]
    + List.filled_by(8, i => "li:nth-child({i + 1}) button")
    + List.filled_by(8, i => ".flavors button:nth-child({i + 1})")
  for button in buttons {
    tab.click("Orders")
    expect tab.count(css(".book button")) == buttons.size
    tab.click(css(".book {button}"))
    tab.press("escape")
    expect tab.count(css("dialog")) == 0 and state_of_day(tab) == before
  }
}

test "a day that has had no press ends with no question" {
  set_time_limit(2m)
  tab = open_market("62")
  wait(1s)
  go_to_market(tab, "7")
  expect tab.count(css("dialog")) == 0 and tab.texts(css(".stall h2"))[0].starts_with("Day 7")
  choose(tab, "Hoarfrost")
  expect tab.count(css("dialog")) == 0 and ticket_title(tab) == "Hoarfrost"
}

test "an Undo asks nothing, and the question goes if that has ended the day" {
  set_time_limit(2m)
  tab = open_kitchen()
  dip_for(tab, 0.6s)
  go_to_market(tab, "62")
  dip_for(tab, 0.6s)
  tab.click("Start over")
  choose(tab, "Hoarfrost")
  tab.click(css(".toast:first-child button", text: "Undo"))
  expect is_at_market(tab) and tab.count(question) == 1
  tab.click("Undo")
  expect tab.count(question) == 0 and ticket_title(tab) == "First Taste"
  tab.click(css("dialog button", showing: "Hoarfrost"))
  expect tab.count(css("dialog")) == 0 and ticket_title(tab) == "Hoarfrost"
}
