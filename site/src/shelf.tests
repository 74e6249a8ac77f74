import test_tabs { css, role, wait }
import ./helpers { book_text, open_kitchen, reopen, store_stick }
import ./rules/order { Order }

with test_tabs

test "the shelf has the newest stick first, and each shows its own figures" {
  tab = open_kitchen()
  store_stick(tab, "boulders", 2, [130, 1200, 4])
  store_stick(tab, "pebbles", 3, [50])
  store_stick(tab, "solitaire", 1, [600])
  reopen(tab)
  names = List.filled_by(3, i => tab.name_of(css("li:nth-child({i + 1}) > .jar")))
  expect names == ["River Pebbles", "Boulders", "Solitaire"]

  tab.click(role(:button, "Boulders"))
  expect tab.texts(css("dialog dd")) == ["1,334", "3", "1,200", "0:47"]
  expect tab.texts(css(".missed")) == ["Dropped only tiny ones"]
  wait(0.5s)
  box = tab.bounding_box(css("dialog canvas"))
  cherry = tab.color_at(css("dialog canvas"), box.width / 2.0 + 8.0, box.height * 47.0 / 123.0)
  expect cherry.a > 200 and cherry.r > cherry.g + 60
}

test "a damaged stick is left off the shelf, and the others are still there" {
  tab = open_kitchen()
  store_stick(tab, "boulders", 2, [-5])
  store_stick(tab, "pebbles", 3, [50])
  reopen(tab)
  expect tab.texts(css(".shelf h2")) == ["Your shelf 1 stick"]
}

// The two rounds have every pair of a saved rating and a stick's, where 0 is for no stick.
test "each order has the best stars of the saved book and the shelf, and keeps them without it" {
  set_time_limit(2m)
  (round, is_readable) = (each(0, 1), each(true, false))
  tab = open_kitchen()
  var saved_stars = List<Int>(), expected = List<Text>()
  for i, order in Order.all {
    (in_book, on_stick) = (2 * round + i / 4, i % 4)
    saved_stars.push(in_book)
    if on_stick > 0 { store_stick(tab, order.name, 1 + i, [50], stars: on_stick) }
    expected.push(max(if is_readable { in_book } else { 0 }, on_stick).with_noun("star", "stars"))
  }

  book = if is_readable { book_text(saved_stars) } else { "\{" }
  tab.store(:local, "progress", book, is_heard: false)
  for _ in 0..2 {
    reopen(tab)
    tab.click("Orders")
    shown = List.filled_by(8, i => tab.name_of(css("dialog li:nth-child({i + 1}) .stars")))
    expect shown == expected
    for order in Order.all { tab.store_file("sticks/{order.name}", none) }
  }
}
