import test_tabs { BrowserTab, css, wait }
import ./helpers { grow_first_taste, open_kitchen, open_market, sell_first_taste, shelved, takings }

with test_tabs

fn best_shown(tab: BrowserTab) -> Text {
  tab.click("Orders")
  shown = tab.texts(css(".best"))[0]
  tab.press("escape")
  shown
}

// Day 32 opens with two small First Tastes, who pay 10 coins each.
test "the best takings are saved sale by sale, and a tie doesn't replace them" {
  set_time_limit(2m)
  tab = open_market("32")
  expect best_shown(tab) == "No best takings yet."
  tab.store(:unsent, "best", `{"day":42,"takings":10}`)
  sell_first_taste(tab)
  expect takings(tab) == 10 and best_shown(tab) == "Best takings: 10 coins, on day 42."
  sell_first_taste(tab)
  wait(0.2s)
  tab.reload()
  expect tab.browser_messages() == ["Leave site?"]
  expect best_shown(tab) == "Best takings: 20 coins, on day 32."
}

test "two tabs that sell at once keep the higher takings" {
  set_time_limit(2m)
  tabs = [open_market("62"), open_market("32")]
  for _ in 0..2 {
    for tab in tabs { tab.key_down("space") }
    wait(6.5s)
    for tab in tabs { tab.key_up("space") }
    wait(5.5s)
  }

  for tab in tabs { tab.press("1") }
  wait(1s)
  expect tabs.map(takings) == [18, 10]
  for tab in tabs {
    expect best_shown(tab) == "Best takings: 18 coins, on day 62."
  }
}

test "a best that can't be read counts as none" {
  tab = open_kitchen()
  (day, expected) = each((9, "Best takings: 1,410 coins, on day 9."), (0, "No best takings yet."))
  tab.store(:unsent, "best", "\{\"day\":{day},\"takings\":1410}", is_heard: false)
  tab.reload()
  expect best_shown(tab) == expected
}

// A browser that's killed can lose its latest texts, but keeps its files.
fn crash_and_reopen(tab: BrowserTab, progress: Str? = none) {
  tab.store(:local, "progress", progress, is_heard: false)
  tab.reload()
  tab.set_frame_rate(5)
  wait(0.5s)
}

// The ticket's title, and the book's.
fn standing(tab: BrowserTab) -> List<Text> {
  tab.click("Orders")
  titles = tab.texts(css(".ticket h2, .book h2"))
  tab.press("escape")
  titles
}

test "stars outlast a crash, eaten or not, and the game then opens on the next order" {
  set_time_limit(2m)
  (tab, is_eaten) = (open_kitchen(), each(true, false))
  grow_first_taste(tab)
  tab.click("Serve it")
  tab.click("Next order")
  if is_eaten {
    tab.click(css(".jar"))
    tab.click("Eat it")
  }

  wait(1s)
  crash_and_reopen(tab)
  expect standing(tab) == ["Hoarfrost", "Order book 3 of 24 stars"]
  expect shelved(tab) == if is_eaten { 0 } else { 1 }
}
