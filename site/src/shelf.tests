import test_tabs { css, role, wait }
import ./helpers { open_kitchen, reopen, shelve_unfinished, shelved, store_stick }

with test_tabs

test "the shelf has the newest stick first, and each shows its own figures" {
  tab = open_kitchen()
  store_stick(tab, "boulders", 2, [130, 1200, 4])
  store_stick(tab, "pebbles", 3, [50])
  store_stick(tab, "solitaire", 1, [600])
  reopen(tab)
  names = List.filled_by(3, i => tab.name_of(css("li:nth-child({i + 1}) > .jar")))
  expect names == ["River Pebbles", "Boulders", "Solitaire"]

  tab.click(role(:button, "Boulders"))
  expect tab.texts(css("dialog dd")) == ["1,334", "3", "1,200", "0:47"]
  expect tab.texts(css(".missed")) == ["Dropped only tiny ones"]
  wait(0.5s)
  box = tab.bounding_box(css("dialog canvas"))
  cherry = tab.color_at(css("dialog canvas"), box.width / 2.0 + 8.0, box.height * 47.0 / 123.0)
  expect cherry.a > 200 and cherry.r > cherry.g + 60
}

test "a damaged stick is left off the shelf, and the others are still there" {
  tab = open_kitchen()
  store_stick(tab, "boulders", 2, [-5])
  store_stick(tab, "pebbles", 3, [50])
  reopen(tab)
  expect tab.texts(css(".shelf h2")) == ["Your shelf 1 stick"]
}

test "two tabs share one shelf" {
  (first, second) = (open_kitchen(), open_kitchen())
  shelve_unfinished(first)
  shelve_unfinished(second)
  wait(1s)
  expect shelved(first) == 2 and shelved(second) == 2
}
