import test_tabs { BrowserTab, becomes_true, css, wait }
import ./helpers { dip_for, ledger, open_kitchen, ticket_title }

with test_tabs

// Waits for the reading to change, and then for the player to notice.
fn wait_for_reading(tab: BrowserTab, zone: Str, delay: Duration) {
  expect becomes_true(12s, () => tab.has_text(css(".zone"), zone))
  wait(delay)
}

test "the README's first order can be served as it says, by a prompt player or a slow one" {
  set_time_limit(3m)
  (delay, most_dips, stars) = each((0.2s, 2, "3 stars"), (1s, 4, "2 stars"))
  tab = open_kitchen()
  wait(each(0s, 20s, 45s))
  wait_for_reading(tab, "warm", 0s)
  for _ in 0..most_dips {
    wait_for_reading(tab, "cool", delay)
    tab.key_down("space")
    wait_for_reading(tab, "warm", delay)
    tab.key_up("space")
    wait(1s)
    if ledger(tab)[1] >= 1000 { break }
  }

  tab.click("Serve it")
  tab.click("Next order")
  expect tab.name_of(css(".jar .stars")) == stars and ticket_title(tab) == "Hoarfrost"
}

test "nothing that's pressed at random breaks the page or loses sugar" {
  set_time_limit(5m)
  tab = open_kitchen()
  dip_for(tab, 2s)
  tab.click("Shelve it unfinished")
  tab.run_random_steps(30)
  wait(1s)
  expect ledger(tab).sum() == 6000
}
