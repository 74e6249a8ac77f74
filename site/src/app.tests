import test_tabs { wait }
import ./helpers { dip_for, ledger, open_kitchen }

with test_tabs

test "nothing that's pressed at random breaks the page or loses sugar" {
  set_time_limit(5m)
  tab = open_kitchen()
  dip_for(tab, 2s)
  tab.click("Shelve it unfinished")
  tab.run_random_steps(30)
  wait(1s)
  expect ledger(tab).sum() == 6000
}
