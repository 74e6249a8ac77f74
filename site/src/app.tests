import test_tabs { css, wait }
import ./helpers { dip, dip_for, ledger, open_kitchen }

with test_tabs

test "the order and the button are both in view, on a phone, a tablet and a small laptop" {
  (width, height) = each((360, 720), (820, 1100), (900, 700), (1366, 640))
  tab = open_kitchen()
  tab.resize(width, height)
  tab.click("Orders")
  tab.click(css("dialog button", showing: "Chandelier"))
  expect not tab.overflows_horizontally(css("html"))
    and not tab.overflows_horizontally(css(".ticket"))
  for target in [dip, css(".ticket h2"), "Start over"] {
    box = tab.bounding_box(target)
    expect box.y >= 0.0 and box.y + box.height <= F64(height)
  }
}

test "nothing that's pressed at random breaks the page or loses sugar" {
  set_time_limit(5m)
  tab = open_kitchen()
  dip_for(tab, 2s)
  tab.click("Shelve it unfinished")
  tab.run_random_steps(30)
  wait(1s)
  expect ledger(tab).sum() == 6000
}
