import test_tabs { css, wait }
import ./helpers {
  choose, dip, dip_for, grow_one_swing, open_kitchen, open_market, spoil_a_hoarfrost,
}

// It wakes once it has refused this many times.
shared type FakeSpeaker { refusals: Int = 0, asked: Int = 0 }

FakeSpeaker is Speaker {
  fn wake(edit self) -> Speaker.wake {
    @asked += 1
    if @is_awake() { :allowed } else { :refused }
  }

  fn is_awake(self) -> Bool { @asked > @refusals }
  fn play(self, _tone: Tone) {}
}

test "a dip splashes and its seeds chime, unless the sound is off"
    with test_tabs, Speaker = FakeSpeaker {} {
  tab = open_kitchen()
  dip_for(tab, 4s)
  wait(1s)
  heard = Speaker.play.calls.size
  expect Speaker.play.calls[0].args.tone.pitch == 170.0 and heard > 10
  tab.click("Sound")
  dip_for(tab, 4s)
  expect Speaker.play.calls.size == heard
}

// A browser refuses sound as the first finger comes down, and allows it once that has lifted.
test "a first dip by finger stores up no sounds, and the sound is on once it lifts"
    with test_tabs, Speaker = FakeSpeaker { refusals: 1 } {
  tab = open_kitchen()
  tab.finger_down(dip, 20.0, 20.0)
  wait(4s)
  expect Speaker.play.calls.is_empty()
  tab.finger_up()
  wait(1s)
  tab.click("Shelve it unfinished")
  expect Speaker.play.calls.size >= 3
}

test "the till rings for a sale, and not for a key that sells nothing"
    with test_tabs, Speaker = FakeSpeaker {} {
  set_time_limit(2m)
  tab = open_market("32")
  grow_one_swing(tab)
  dip_for(tab, 4s)
  heard = Speaker.play.calls.size
  tab.press("3")
  expect Speaker.play.calls.size == heard and tab.count(css(".ringing")) == 0
  tab.press("1")
  expect Speaker.play.calls.size == heard + 3 and tab.count(css(".ringing")) == 1
}

test "a snap cracks, and rings the bell if it fills the order"
    with test_tabs, Speaker = FakeSpeaker {} {
  set_time_limit(2m)
  tab = open_kitchen()
  choose(tab, "Hoarfrost")
  tab.press("x")
  expect Speaker.play.calls.is_empty()
  spoil_a_hoarfrost(tab)
  heard = Speaker.play.calls.size
  tab.press("x")
  expect Speaker.play.calls[heard].args.tone.pitch == 3100.0
  expect Speaker.play.calls.size == heard + 4
  tab.press("x")
  expect Speaker.play.calls.size == heard + 7
}
