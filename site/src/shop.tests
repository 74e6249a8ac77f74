import test_tabs { css, role, wait }
import ./helpers {
  choose, dip_for, grow_first_taste, ledger, open_kitchen, shelve_unfinished, shelved, ticket_title,
}

with test_tabs

test "a served stick is shown with its figures, and is still on the shelf after a reload" {
  set_time_limit(2m)
  tab = open_kitchen()
  expect tab.is_disabled("Shelve it unfinished")
    and tab.texts(css(".shelf h2")) == ["Your shelf 0 sticks"]
  grow_first_taste(tab)
  grains = ledger(tab)[1].with_commas()
  tab.click("Serve it")
  figures = tab.texts(css("dialog dd"))
  expect figures[0] == grains and figures[3] == "0:18"
  expect tab.name_of(css("dialog .stars")) == "3 stars" and tab.count(css(".missed")) == 0

  wait(1s)
  tab.reload()
  wait(1s)
  expect tab.texts(css(".shelf h2")) == ["Your shelf 1 stick"]
  honey = List.filled_by(8, i => tab.color_at(css(".jar canvas"), 38.0, 25.0 + 7.0 * F64(i)))
  expect honey.count(color => color.a > 200 and color.r > color.b + 30) >= 4
  tab.click(role(:button, "First Taste"))
  expect tab.texts(css("dialog dd")) == figures
}

test "a slow order gets two stars, and says which it missed" {
  set_time_limit(2m)
  tab = open_kitchen()
  grow_first_taste(tab)
  wait(9s)
  tab.click("Serve it")
  expect tab.name_of(css("dialog .stars")) == "2 stars"
  expect tab.texts(css(".missed")) == ["Done within 0:25"]
  tab.click("Try it again")
  expect tab.texts(css(".ticket h2")) == ["First Taste"] and tab.is_visible("★ Time 0:00 of 0:25")
}

test "free play shelves a stick in the chosen flavor" {
  tab = open_kitchen()
  choose(tab, "Lime")
  expect ticket_title(tab) == "Lime special" and tab.is_disabled("Shelve it")
  dip_for(tab, 3s)
  wait(1s)
  figures = tab.texts(css(".wishes b"))
  tab.click("Shelve it")
  shown = tab.texts(css("dialog dd"))
  expect tab.texts(css("dialog h2")) == ["Lime special"]
    and (shown[0], shown[2]) == (figures[0], figures[3])
}

test "filling the last open order leads to free play" {
  set_time_limit(2m)
  tab = open_kitchen(stars: [0, 1, 1, 1, 1, 1, 1, 1])
  grow_first_taste(tab)
  tab.click("Serve it")
  tab.click("All filled! Play freely")
  expect ticket_title(tab) == "Rose special"
}

test "an unfinished stick is kept once, with no stars, however fast it's clicked" {
  tab = open_kitchen()
  dip_for(tab, 2s)
  tab.double_click("Shelve it unfinished")
  expect shelved(tab) == 1 and tab.count(css(".stars")) == 0
  expect tab.name_of(css(".jar")) == "Honey special"
}

test "eating takes just that stick off the shelf, and can be undone" {
  tab = open_kitchen()
  shelve_unfinished(tab)
  shelve_unfinished(tab)
  tab.click(css("li:last-child > .jar"))
  oldest = tab.texts(css("dialog dd"))
  tab.click("Eat it")
  expect shelved(tab) == 1
  tab.click("Undo")
  expect shelved(tab) == 2
  tab.click(css("li:last-child > .jar"))
  expect tab.texts(css("dialog dd")) == oldest
}
