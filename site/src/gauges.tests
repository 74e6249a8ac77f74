import test_tabs { BrowserTab, css, role, wait }
import ./helpers { dip_for, grow_first_taste, grow_one_swing, ledger, open_kitchen }

with test_tabs

fn reading(tab: BrowserTab) -> List<Text> { tab.texts(css(".zone")) + tab.texts(css(".advice")) }

test "the reading and the advice follow the stove" {
  set_time_limit(2m)
  tab = open_kitchen()
  wait(1.5s)
  expect reading(tab) == ["55 °C, cool", "Dip now to grow crystals."]
  wait(2.6s)
  expect reading(tab) == ["36 °C, cold", "A dip now grows fast, and adds frost."]
  wait(6s)
  expect reading(tab) == ["93 °C, warm", "Wait, or dip briefly to melt tiny ones."]
}

test "the advice doesn't say to dip while the order is filled" {
  set_time_limit(2m)
  tab = open_kitchen()
  grow_first_taste(tab)
  wait(7.4s)
  expect tab.has_text(css(".zone"), "cool") and reading(tab)[1] == "The order is filled. Serve it!"
  tab.click("Start over")
  expect reading(tab)[1] == "Dip now to grow crystals."
}

test "the ledger follows the sugar from the syrup to the string to the bottom, and always adds up" {
  set_time_limit(2m)
  tab = open_kitchen()
  grow_one_swing(tab)
  dip_for(tab, 5.5s)
  wait(1.5s)
  grown = ledger(tab)
  expect grown.sum() == 6000 and 1000 < grown[1] < 2500 and grown[2] < 20

  tab.key_down("space")
  wait(1s)
  expect tab.texts(css(".advice")) == ["Melting, the tiniest first."]
  wait(1s)
  expect tab.texts(css(".advice")) == ["Lift! A hot string drops its crystals."]
  wait(1.6s)
  expect tab.attribute(css("meter"), "value") == "1"
  ruined = ledger(tab)
  expect ruined.sum() == 6000 and ruined[1] < 200 and ruined[2] > 100
}

test "the forecast's dot is low when the syrup is cold, and high when it's warm" {
  set_time_limit(2m)
  tab = open_kitchen()
  forecast = role(:img, "The temperature to come")
  x = tab.bounding_box(forecast).width * 2.0 / 11.0 + 3.0
  wait(4.1s)
  expect tab.color_at(forecast, x, 80.0).r == 255 and tab.color_at(forecast, x, 7.0).a < 255
  wait(6s)
  expect tab.color_at(forecast, x, 7.0).b == 255 and tab.color_at(forecast, x, 80.0).a < 255
}
