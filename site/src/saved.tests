import random
import test_tabs { BrowserTab, css, wait }
import ./helpers {
  choose, dip_for, grow_first_taste, open_kitchen, open_market, reopen, sell_first_taste, shelved,
  store_stick, takings,
}
import ./rules/order { Order }

with test_tabs

fn best_shown(tab: BrowserTab) -> Text {
  tab.click("Orders")
  shown = tab.texts(css(".best"))[0]
  tab.press("escape")
  shown
}

// Day 32 opens with two small First Tastes, who pay 10 coins each.
test "the best takings are saved sale by sale, and a tie doesn't replace them" {
  set_time_limit(2m)
  tab = open_market("32")
  expect best_shown(tab) == "No best takings yet."
  tab.store(:unsent, "best", `{"day":42,"takings":10}`)
  sell_first_taste(tab)
  expect takings(tab) == 10 and best_shown(tab) == "Best takings: 10 coins, on day 42."
  sell_first_taste(tab)
  wait(0.2s)
  tab.reload()
  expect tab.browser_messages() == ["Leave site?"]
  expect best_shown(tab) == "Best takings: 20 coins, on day 32."
}

test "two tabs that sell at once keep the higher takings" {
  set_time_limit(2m)
  tabs = [open_market("62"), open_market("32")]
  for _ in 0..2 {
    for tab in tabs { tab.key_down("space") }
    wait(6.5s)
    for tab in tabs { tab.key_up("space") }
    wait(5.5s)
  }

  for tab in tabs { tab.press("1") }
  wait(1s)
  expect tabs.map(takings) == [18, 10]
  for tab in tabs {
    expect best_shown(tab) == "Best takings: 18 coins, on day 62."
  }
}

test "a best that can't be read counts as none" {
  tab = open_kitchen()
  (day, expected) = each((9, "Best takings: 1,410 coins, on day 9."), (0, "No best takings yet."))
  tab.store(:unsent, "best", "\{\"day\":{day},\"takings\":1410}", is_heard: false)
  tab.reload()
  expect best_shown(tab) == expected
}

// A browser that's killed can lose its latest texts, but keeps its files.
fn crash_and_reopen(tab: BrowserTab, progress: Str? = none) {
  tab.store(:local, "progress", progress, is_heard: false)
  reopen(tab)
}

// The ticket's title, and the book's.
fn standing(tab: BrowserTab) -> List<Text> {
  tab.click("Orders")
  titles = tab.texts(css(".ticket h2, .book h2"))
  tab.press("escape")
  titles
}

test "stars outlast a crash, eaten or not, and the game then opens on the next order" {
  set_time_limit(2m)
  (tab, is_eaten) = (open_kitchen(), each(true, false))
  grow_first_taste(tab)
  tab.click("Serve it")
  tab.click("Next order")
  if is_eaten {
    tab.click(css(".jar"))
    tab.click("Eat it")
  }

  wait(1s)
  crash_and_reopen(tab)
  expect standing(tab) == ["Hoarfrost", "Order book 3 of 24 stars"]
  expect shelved(tab) == if is_eaten { 0 } else { 1 }
}

type Event = earn | eat | reload | crash

// A crash takes the saved book back to any text that it has held, or to none.
test "through any run of sticks, meals and crashes, an order keeps the most stars that it has had" {
  set_time_limit(5m)
  var rng = random.new(each(1..5))
  var most = List.filled_by(8, i => if i < 3 { rng.below(3) } else { 0 })
  tab = open_kitchen(stars: most)
  var texts: List<Text?> = [none]
  for _ in 0..16 {
    texts.push(tab.stored(:local, "progress"))
    event = Event.all[rng.below(Event.all.size)]
    match event {
      :earn => {
        (i, stars) = (rng.below(4), 1 + rng.below(3))
        store_stick(tab, Order.all[i].name, 1, [50], stars: stars)
        most[i] = max(most[i], stars)
      }
      :eat => while shelved(tab) > 0 {
        tab.click(css("li:first-child > .jar"))
        tab.click("Eat it")
      }
      :reload => reopen(tab)
      :crash => crash_and_reopen(tab, progress: texts[rng.below(texts.size)])
    }

    wait(0.6s)
    shown = standing(tab)
    expect shown[1] == "Order book {most.sum()} of 24 stars"
    if event is :reload | :crash {
      expect shown[0] == Order.all[most.find(0) else panic("all filled")].title
    }
  }
}

test "stars that are only in the book's text are read, and can be bettered" {
  set_time_limit(2m)
  tab = open_kitchen(stars: [3, 2])
  expect standing(tab) == ["River Pebbles", "Order book 5 of 24 stars"]
  choose(tab, "Hoarfrost")
  wait(2.6s)
  for _ in 0..2 {
    dip_for(tab, 3.6s)
    wait(8.4s)
  }

  dip_for(tab, 1s)

  tab.click("Serve it")
  expect tab.name_of(css("dialog .stars")) == "3 stars"
  tab.reload()
  expect standing(tab) == ["River Pebbles", "Order book 6 of 24 stars"]
}

test "with a star for every order, the game opens on free play" {
  tab = open_kitchen(stars: List.filled(8, 1))
  expect standing(tab) == ["Rose special", "Order book 8 of 24 stars"]
}

test "stars that are earned while storage is full are saved once it isn't, if their stick is" {
  set_time_limit(2m)
  tab = open_kitchen()
  grow_first_taste(tab)
  tab.set_storage_full(true)
  tab.click("Serve it")
  tab.click("Next order")
  wait(1s)
  tab.set_storage_full(false)
  dip_for(tab, 1s)
  tab.click("Shelve it unfinished")
  tab.press("escape")
  wait(1s)
  tab.click(css("li:last-child > .jar"))
  tab.click("Eat it")
  wait(1s)
  crash_and_reopen(tab)
  expect standing(tab) == ["Hoarfrost", "Order book 3 of 24 stars"] and shelved(tab) == 1
}

test "stars from another tab show in the book, and leave this tab's ticket alone" {
  tab = open_kitchen()
  wait(0.6s)
  store_stick(tab, "first_taste", 1, [50])
  wait(0.6s)
  expect standing(tab) == ["First Taste", "Order book 2 of 24 stars"]
}
