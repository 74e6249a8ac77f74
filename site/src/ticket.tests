import test_tabs { css, role, wait }
import ./helpers { choose, dip_for, grow_one_swing, ledger, open_kitchen }

with test_tabs

test "the ticket counts the grains on the string, and ticks its wish at a thousand" {
  set_time_limit(2m)
  tab = open_kitchen()
  expect tab.texts(css(".ticket h2")) == ["First Taste"]
  dip_for(tab, 4s)
  wait(9s)
  expect ledger(tab)[1] < 1000 and tab.is_visible(role(:img, "Not met"))
  dip_for(tab, 5s)
  wait(1s)
  grains = ledger(tab)[1]
  expect grains >= 1000 and tab.is_visible(role(:img, "Met"))
  expect tab.texts(css(".wishes li")) == ["Grains 1,000 or more {grains.with_commas()}"]
}

test "the clock starts at the first dip, and its star is lost once the time is up" {
  set_time_limit(2m)
  tab = open_kitchen()
  wait(3s)
  expect tab.is_visible("★ Time 0:00 of 0:25")
  dip_for(tab, 0.5s)
  wait(25s)
  expect tab.is_visible("★ Time 0:25 of 0:25") and tab.count(css(".lost")) == 0
  wait(1s)
  expect tab.texts(css(".lost")) == ["★ Time 0:26 of 0:25"]
}

test "dropping a big crystal loses the other star" {
  set_time_limit(2m)
  tab = open_kitchen()
  grow_one_swing(tab)
  dip_for(tab, 6s)
  expect tab.count(css(".lost")) == 0
  dip_for(tab, 5s)
  expect tab.texts(css(".lost")) == ["★ Drop only tiny ones"]
}

test "Snap's tooltip says what it costs, whether it's on or off, and Hoarfrost's tip mentions it" {
  set_time_limit(2m)
  tab = open_kitchen()
  choose(tab, "Hoarfrost")
  expect tab.has_text(css(".tip"), "Snap off a large crystal")
  if each(false, true) { dip_for(tab, 0.4s) }
  wait(1s)
  tab.hover("Snap")
  wait(1s)
  expect tab.has_text(
    role(:tooltip),
    "unless it’s tiny, it costs the “Drop only tiny ones” star, or the market’s tip.",
  )
}
