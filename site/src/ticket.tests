import test_tabs { css, role, wait }
import ./helpers { choose, dip_for, grow_one_swing, ledger, open_kitchen }
import ./rules/order { Order }

with test_tabs

test "the ticket counts the grains on the string, and ticks its wish at a thousand" {
  set_time_limit(2m)
  tab = open_kitchen()
  expect tab.texts(css(".ticket h2")) == ["First Taste"]
  dip_for(tab, 4s)
  wait(9s)
  expect ledger(tab)[1] < 1000 and tab.is_visible(role(:img, "Not met"))
  dip_for(tab, 5s)
  wait(1s)
  grains = ledger(tab)[1]
  expect grains >= 1000 and tab.is_visible(role(:img, "Met"))
  expect tab.texts(css(".wishes li")) == ["Grains 1,000 or more {grains.with_commas()}"]
}

table asked_for(order: Order) -> Str {
  :first_taste => "Grains 1,000 or more; 0:25"
  :hoarfrost   => "Tiny crystals 90 or more, Large crystals none; 0:30"
  :pebbles     => "Grains 700 or more, Tiny crystals 3 or fewer; 0:35"
  :boulders    => "Large crystals 5 or more, Tiny crystals 3 or fewer; 0:55"
  :teardrop    => "Grains 1,200 or more, In the lower half 80% or more; 0:55"
  :sugared     => "Large crystals 5 or more, Tiny crystals 80 or more; 1:05"
  :solitaire   => "Biggest crystal 500 or more, Tiny crystals 3 or fewer; 1:20"
  :chandelier  => "Grains 3,000 or more, Large crystals 6 or more, Tiny crystals 2 or fewer; 1:45"
}

test "every ticket tells the player the limits that it's judged by" {
  set_time_limit(2m)
  tab = open_kitchen()
  for order in Order.all {
    choose(tab, order.title)
    wishes = tab.texts(css(".wishes span:not(.mark)")).join(", ")
    time = tab.texts(css(".bonuses li"))[0].replace("★ Time 0:00 of ", "")
    expect "{wishes}; {time}" == asked_for(order)
  }
}

test "the clock starts at the first dip, and its star is lost once the time is up" {
  set_time_limit(2m)
  tab = open_kitchen()
  wait(3s)
  expect tab.is_visible("★ Time 0:00 of 0:25")
  dip_for(tab, 0.5s)
  wait(25s)
  expect tab.is_visible("★ Time 0:25 of 0:25") and tab.count(css(".lost")) == 0
  wait(1s)
  expect tab.texts(css(".lost")) == ["★ Time 0:26 of 0:25"]
}

test "dropping a big crystal loses the other star" {
  set_time_limit(2m)
  tab = open_kitchen()
  grow_one_swing(tab)
  dip_for(tab, 6s)
  expect tab.count(css(".lost")) == 0
  dip_for(tab, 5s)
  expect tab.texts(css(".lost")) == ["★ Drop only tiny ones"]
}

test "Snap's tooltip says what it costs, whether it's on or off, and Hoarfrost's tip mentions it" {
  set_time_limit(2m)
  tab = open_kitchen()
  choose(tab, "Hoarfrost")
  expect tab.has_text(css(".tip"), "Snap off a large crystal")
  if each(false, true) { dip_for(tab, 0.4s) }
  wait(1s)
  tab.hover("Snap")
  wait(1s)
  expect tab.has_text(
    role(:tooltip),
    "unless it’s tiny, it costs the “Drop only tiny ones” star, or the market’s tip.",
  )
}
