import test_tabs { BrowserTab, wait }
import ./helpers { open_kitchen, stage }

with test_tabs

test "the sound stays off after a reload" {
  tab = open_kitchen()
  expect tab.attribute("Sound", "aria-pressed") == "true"
  tab.click("Sound")
  tab.reload()
  expect tab.attribute("Sound", "aria-pressed") == "false"
}

test "the microscope stays on after a reload, and so does the sound" {
  tab = open_kitchen()
  expect tab.attribute("Show the grains", "aria-pressed") == "false"
  tab.click("Show the grains")
  tab.reload()
  expect tab.attribute("Show the grains", "aria-pressed") == "true"
  expect tab.attribute("Sound", "aria-pressed") == "true"
}

// How many pale, colorless pixels there are on a line down beside the string.
fn white_marks(tab: BrowserTab, top: F64) -> Int {
  colors = List.filled_by(110, i => tab.color_at(stage, 649.0, top + 2.0 * F64(i)))
  colors.count(color => color.a > 200 and color.r > 150 and color.b > color.r - 25)
}

test "the grains' exposed faces are marked in the syrup, and there are none in the air" {
  set_time_limit(2m)
  tab = open_kitchen()
  tab.click("Show the grains")
  tab.key_down("space")
  wait(2.6s)
  expect white_marks(tab, 420.0) > 0
  tab.key_up("space")
  wait(3s)
  expect white_marks(tab, 77.0) == 0
}

test "a button that has only an icon says what it does" {
  tab = open_kitchen()
  tab.hover("Show the grains")
  wait(1s)
  expect tab.is_visible("Show each grain, and the exposed faces")
}
