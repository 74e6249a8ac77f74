// Where the page starts. A claim that covers all of its handlers and tasks has to be in this file.
import widgets/dialog
import ./frame { Frame }
import ./market
import ./shop
import ./sound
import ./speaker { BrowserSpeaker, Speaker }

with Speaker = BrowserSpeaker {}

view Page() { <Frame/> }

claim never uses Speaker.play except [sound.play]

// No choice of a job or of a day ends a day that has started, unless the player says so.
spec fn may_end_day() -> Bool {
  market.day_under_way returned none or dialog.confirm returned true
}

claim before shop.take_on(_) { may_end_day() }
claim before shop.go_to_market(_) { may_end_day() }

// The rest of these are the ticket's button, an Undo and 0:00, and none is in the book.
claim never uses market.end_day except [
  shop.take_on,
  shop.go_to_market,
  shop.shelve,
  shop.offer_undo,
  shop.close_market,
]

// Nor can a day be replaced without being ended.
claim never uses market.open_day except [shop.go_to_market]
