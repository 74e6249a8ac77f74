import test_tabs { css, wait }
import ./helpers {
  clocks, customers, dip, go_to_market, grow_first_taste, grow_one_swing, ledger, open_kitchen,
  open_market, shelved, stall_title, takings,
}

with test_tabs

test "a day's number fixes its flavor and its customers, who show what they want" {
  tab = open_kitchen()
  go_to_market(tab, "7")
  expect stall_title(tab) == "Day 7 Peach"
  expect customers(tab) == ["Medium Hoarfrost", "Small Boulders", "Medium Chandelier"]
  expect tab.texts(css(".price")) == ["20", "60", "160"]
  expect clocks(tab) == ["4:00", "1:00", "1:25", "2:15"]
  expect tab.texts(css(".wishes li")) == [
    "Tiny crystals 72 or more 7", "Large crystals none 0",
    "Large crystals 3 or more 0", "Tiny crystals 3 or fewer 7",
    "Grains 2,400 or more {ledger(tab)[1]}", "Large crystals 5 or more 0",
    "Tiny crystals 2 or fewer 7",
  ]
}

test "a face shows whether its customer is hopeful, about to leave or ready to buy" {
  set_time_limit(2m)
  tab = open_market("62")
  face = css(".customer:first-of-type .face")
  tab.press("space")
  wait(44s)
  expect tab.name_of(face) == "They look hopeful"
  wait(1.4s)
  expect tab.name_of(face) == "They look impatient"
  wait(2.6s)
  grow_first_taste(tab)
  expect tab.name_of(face) == "They look delighted"
}

test "a phone shows the wishes of the customer who was tapped" {
  tab = open_market("7")
  expect tab.texts(css(".wishes small")) == ["72 or more", "none"]
  tab.click("Show the wishes of line 2")
  expect tab.texts(css(".wishes small")) == ["3 or more", "3 or fewer"]
}

test "one finger can sell, and choose a customer, while another holds the string down" {
  set_time_limit(2m)
  tab = open_market("32")
  grow_one_swing(tab)
  tab.finger_down(dip, 20.0, 20.0)
  wait(4s)
  tab.finger_down("Sell to line 1", 10.0, 10.0, finger: 2)
  tab.finger_up(finger: 2)
  wait(0.4s)
  expect takings(tab) == 10 and shelved(tab) == 1
  tab.finger_down("Show the wishes of line 3", 10.0, 10.0, finger: 2)
  tab.finger_up(finger: 2)
  expect tab.texts(css(".chosen h3")) == ["Full Solitaire"]
}
