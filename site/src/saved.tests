import random
import test_tabs { BrowserTab, css, role, wait }
import ./helpers {
  book_text, choose, dip_for, grow_first_taste, ledger, open_kitchen, open_market, reopen,
  sell_first_taste, shelve_unfinished, shelved, store_stick, takings, ticket_title,
}
import ./rules/order { Order }

with test_tabs

fn best_shown(tab: BrowserTab) -> Text {
  tab.click("Orders")
  shown = tab.texts(css(".best"))[0]
  tab.press("escape")
  shown
}

// Day 32 opens with two small First Tastes, who pay 10 coins each.
test "the best takings are saved sale by sale, and a tie doesn't replace them" {
  set_time_limit(2m)
  tab = open_market("32")
  expect best_shown(tab) == "No best takings yet."
  tab.store(:unsent, "best", `{"day":42,"takings":10}`)
  sell_first_taste(tab)
  expect takings(tab) == 10 and best_shown(tab) == "Best takings: 10 coins, on day 42."
  sell_first_taste(tab)
  wait(0.2s)
  tab.reload()
  expect tab.browser_messages() == ["Leave site?"]
  expect best_shown(tab) == "Best takings: 20 coins, on day 32."
}

test "two tabs that sell at once keep the higher takings" {
  set_time_limit(2m)
  tabs = [open_market("62"), open_market("32")]
  for _ in 0..2 {
    for tab in tabs { tab.key_down("space") }
    wait(6.5s)
    for tab in tabs { tab.key_up("space") }
    wait(5.5s)
  }

  for tab in tabs { tab.press("1") }
  wait(1s)
  expect tabs.map(takings) == [18, 10]
  for tab in tabs {
    expect best_shown(tab) == "Best takings: 18 coins, on day 62."
  }
}

test "a best that can't be read counts as none" {
  tab = open_kitchen()
  (day, expected) = each((9, "Best takings: 1,410 coins, on day 9."), (0, "No best takings yet."))
  tab.store(:unsent, "best", "\{\"day\":{day},\"takings\":1410}", is_heard: false)
  tab.reload()
  expect best_shown(tab) == expected
}

// A browser that's killed can lose its latest texts, but keeps its files.
fn crash_and_reopen(tab: BrowserTab, progress: Str? = none) {
  tab.store(:local, "progress", progress, is_heard: false)
  reopen(tab)
}

// The ticket's title, and the book's.
fn standing(tab: BrowserTab) -> List<Text> {
  tab.click("Orders")
  titles = tab.texts(css(".ticket h2, .book h2"))
  tab.press("escape")
  titles
}

test "serving moves on to the next order, and its stars outlast the stick and a reload" {
  set_time_limit(2m)
  tab = open_kitchen()
  grow_first_taste(tab)
  tab.click("Serve it")
  tab.click("Next order")
  expect ticket_title(tab) == "Hoarfrost" and ledger(tab)[1] < 150
  tab.click(css(".jar"))
  tab.click("Eat it")
  wait(1s)
  tab.reload()
  expect ticket_title(tab) == "Hoarfrost" and shelved(tab) == 0
  tab.click("Orders")
  expect tab.texts(css("dialog h2")) == ["Order book 3 of 24 stars"]
  expect tab.name_of(css("li:first-child .stars")) == "3 stars"
  expect tab.count(role(:img, "0 stars")) == 7
}

test "filling an order again keeps the better of its two ratings" {
  set_time_limit(2m)
  (before, after) = each((3, "3 stars"), (1, "2 stars"))
  tab = open_kitchen(stars: [before])
  choose(tab, "First Taste")
  grow_first_taste(tab)
  wait(9s)
  tab.click("Serve it")
  expect tab.name_of(css("dialog .stars")) == "2 stars"
  tab.reload()
  tab.click("Orders")
  expect tab.name_of(css("dialog li:first-child .stars")) == after
}

test "progress that can't be read starts the book again" {
  (stars, expected) = each((3, "Hoarfrost"), (99, "First Taste"))
  expect ticket_title(open_kitchen(stars: [stars])) == expected
}

test "stars outlast a crash, eaten or not, and the game then opens on the next order" {
  set_time_limit(2m)
  (is_put_away, is_eaten) = each((false, false), (true, false), (true, true))
  tab = open_kitchen()
  grow_first_taste(tab)
  tab.click("Serve it")
  if is_put_away { tab.click("Next order") }
  if is_eaten {
    tab.click(css(".jar"))
    tab.click("Eat it")
  }

  wait(1s)
  crash_and_reopen(tab)
  expect standing(tab) == ["Hoarfrost", "Order book 3 of 24 stars"]
  expect shelved(tab) == if is_eaten { 0 } else { 1 }
  if not is_eaten { expect tab.name_of(css(".jar .stars")) == "3 stars" }
}

type Event = earn | eat | reload | crash

// A crash takes the saved book back to any text that it has held, or to none.
test "through any run of sticks, meals and crashes, an order keeps the most stars that it has had" {
  set_time_limit(5m)
  var rng = random.new(each(1..5))
  var most = List.filled_by(8, i => if i < 3 { rng.below(3) } else { 0 })
  tab = open_kitchen(stars: most)
  var texts: List<Text?> = [none]
  for _ in 0..16 {
    texts.push(tab.stored(:local, "progress"))
    event = Event.all[rng.below(Event.all.size)]
    match event {
      :earn => {
        (i, stars) = (rng.below(4), 1 + rng.below(3))
        store_stick(tab, Order.all[i].name, 1, [50], stars: stars)
        most[i] = max(most[i], stars)
      }
      :eat => while shelved(tab) > 0 {
        tab.click(css("li:first-child > .jar"))
        tab.click("Eat it")
      }
      :reload => reopen(tab)
      :crash => crash_and_reopen(tab, progress: texts[rng.below(texts.size)])
    }

    wait(0.6s)
    shown = standing(tab)
    expect shown[1] == "Order book {most.sum()} of 24 stars"
    if event is :reload | :crash {
      expect shown[0] == Order.all[most.find(0) else panic("all filled")].title
    }
  }
}

test "stars that are only in the book's text are read, and can be bettered" {
  set_time_limit(2m)
  tab = open_kitchen(stars: [3, 2])
  expect standing(tab) == ["River Pebbles", "Order book 5 of 24 stars"]
  choose(tab, "Hoarfrost")
  wait(2.6s)
  for _ in 0..2 {
    dip_for(tab, 3.6s)
    wait(8.4s)
  }

  dip_for(tab, 1s)

  tab.click("Serve it")
  expect tab.name_of(css("dialog .stars")) == "3 stars"
  tab.reload()
  expect standing(tab) == ["River Pebbles", "Order book 6 of 24 stars"]
}

test "with a star for every order, the game opens on free play" {
  tab = open_kitchen(stars: List.filled(8, 1))
  expect standing(tab) == ["Rose special", "Order book 8 of 24 stars"]
}

// The two rounds have every pair of a saved rating and a stick's, where 0 is for no stick.
test "each order has the best stars of the saved book and the shelf, and keeps them without it" {
  set_time_limit(2m)
  (round, is_readable) = (each(0, 1), each(true, false))
  tab = open_kitchen()
  var saved_stars = List<Int>(), expected = List<Text>()
  for i, order in Order.all {
    (in_book, on_stick) = (2 * round + i / 4, i % 4)
    saved_stars.push(in_book)
    if on_stick > 0 { store_stick(tab, order.name, 1 + i, [50], stars: on_stick) }
    expected.push(max(if is_readable { in_book } else { 0 }, on_stick).with_noun("star", "stars"))
  }

  book = if is_readable { book_text(saved_stars) } else { "\{" }
  tab.store(:local, "progress", book, is_heard: false)
  for _ in 0..2 {
    reopen(tab)
    tab.click("Orders")
    shown = List.filled_by(8, i => tab.name_of(css("dialog li:nth-child({i + 1}) .stars")))
    expect shown == expected
    for order in Order.all { tab.store_file("sticks/{order.name}", none) }
  }
}

test "stars that are earned while storage is full are saved once it isn't, if their stick is" {
  set_time_limit(2m)
  tab = open_kitchen()
  grow_first_taste(tab)
  tab.set_storage_full(true)
  tab.click("Serve it")
  tab.click("Next order")
  wait(1s)
  tab.set_storage_full(false)
  dip_for(tab, 1s)
  tab.click("Shelve it unfinished")
  tab.press("escape")
  wait(1s)
  tab.click(css("li:last-child > .jar"))
  tab.click("Eat it")
  wait(1s)
  crash_and_reopen(tab)
  expect standing(tab) == ["Hoarfrost", "Order book 3 of 24 stars"] and shelved(tab) == 1
}

test "stars from another tab show in the book, and leave this tab's ticket alone" {
  tab = open_kitchen()
  wait(0.6s)
  store_stick(tab, "first_taste", 1, [50])
  wait(0.6s)
  expect standing(tab) == ["First Taste", "Order book 2 of 24 stars"]
}

test "a stick that can't be saved stays on the shelf, and the player is told" {
  set_time_limit(2m)
  tab = open_kitchen()
  tab.set_storage_full(true)
  expect tab.count(role(:alert)) == 0
  shelve_unfinished(tab)
  wait(1s)
  expect shelved(tab) == 1
  expect tab.has_text(role(:alert), "couldn't be saved")
}
