import test_tabs { BoundingBox, BrowserTab, css, open_blank_tab, wait }
import ./rules/order { Order }

pub const stage = css("canvas.stage")
pub const dip = "Hold to dip"
pub const question = css("dialog[role=alertdialog]")

// The stove ticks at its own rate, so a few frames a second play the same game.
const frame_rate = 5

// Any stars are saved beforehand, as the book's text alone.
pub fn open_kitchen(has_touch: Bool = false, stars: [Int] = []) -> BrowserTab {
  tab = open_blank_tab()
  if has_touch { tab.add_touch_screen() }
  if not stars.is_empty() { tab.store(:local, "progress", book_text(stars)) }
  tab.visit("/")
  tab.set_frame_rate(frame_rate)
  tab
}

// What's saved for a book that has these stars, from its first order on.
pub fn book_text(stars: [Int]) -> Text {
  entries = List.filled_by(stars.size, i => "[\"{Order.all[i].name}\",{stars[i]}]")
  "\{\"best\":[{entries.join(",")}]}"
}

// Reloads the page, and gives it time to read the shelf.
pub fn reopen(tab: BrowserTab) {
  tab.reload()
  tab.set_frame_rate(frame_rate)
  wait(0.5s)
}

pub fn is_dipped(tab: BrowserTab) -> Bool { tab.name_of(stage) == "A string in a pot of syrup" }

pub fn dip_for(tab: BrowserTab, time: Duration) {
  tab.key_down("space")
  wait(time)
  tab.key_up("space")
}

// Dips through a cool spell, and waits out the warm one that follows.
pub fn grow_one_swing(tab: BrowserTab) {
  dip_for(tab, 6.5s)
  wait(6.5s)
}

// The number that a text such as "1,204 / 1,000" starts with.
pub fn leading_number(text: Str) -> Int {
  (word, _) = text.cut(' ')
  word.replace(",", "").to_int() else panic("{text} doesn't start with a number")
}

// The grains in the syrup, on the string and at the bottom.
pub fn ledger(tab: BrowserTab) -> List<Int> {
  tab.texts(css(".ledger dd")).map(text => leading_number(text))
}

// Dips through the first two cool spells, which is enough for the first order.
pub fn grow_first_taste(tab: BrowserTab) {
  grow_one_swing(tab)
  dip_for(tab, 4s)
  wait(1s)
}

pub fn ticket_title(tab: BrowserTab) -> Text { tab.texts(css(".ticket h2"))[0] }

pub fn shelved(tab: BrowserTab) -> Int { tab.count(css(".jar")) }

pub fn shelve_unfinished(tab: BrowserTab) {
  dip_for(tab, 2s)
  tab.click("Shelve it unfinished")
  tab.press("escape")
}

pub fn choose(tab: BrowserTab, title: Str) {
  tab.click("Orders")
  tab.click(css("dialog button", showing: title))
}

pub fn go_to_market(tab: BrowserTab, day: Str) {
  tab.click("Orders")
  tab.type("Day number", day)
  tab.click("Market day")
}

pub fn is_at_market(tab: BrowserTab) -> Bool { tab.count(css(".stall")) == 1 }

pub fn stall_title(tab: BrowserTab) -> Text { tab.texts(css(".stall h2"))[0] }

// The day's clock, and then each customer's.
pub fn clocks(tab: BrowserTab) -> List<Text> { tab.texts(css(".stall [role=timer]")) }

pub fn customers(tab: BrowserTab) -> List<Text> { tab.texts(css(".customer h3")) }

pub fn sellable(tab: BrowserTab) -> List<Int> {
  [1, 2, 3].filter(line => tab.is_enabled("Sell to line {line}"))
}

// How many points along the bottom of the pot show candy, which is paler than any syrup.
pub fn candy_at_bottom(tab: BrowserTab, left: F64 = 540.0) -> Int {
  colors = List.filled_by(40, i => tab.color_at(stage, left + 5.0 * F64(i), 722.0))
  colors.count(color => color.r > 170 and color.g > 110)
}

pub fn takings(tab: BrowserTab) -> Int { leading_number(tab.texts(css(".takings .coins"))[0]) }

// Opens a day in a small window, whose picture is quicker to draw.
pub fn open_market(day: Str, has_touch: Bool = false) -> BrowserTab {
  tab = open_kitchen(has_touch: has_touch)
  tab.resize(320, 540)
  go_to_market(tab, day)
  tab
}

// Grows big crystals and drops them, and then grows a little more in the next cool spell.
pub fn litter_the_pot(tab: BrowserTab) {
  grow_one_swing(tab)
  dip_for(tab, 9s)
  wait(3.5s)
  dip_for(tab, 1s)
}

// Grows enough for any First Taste, in two whole swings of the stove.
pub fn grow_for_sale(tab: BrowserTab) {
  grow_one_swing(tab)
  dip_for(tab, 5s)
  wait(6s)
}

pub fn sell_first_taste(tab: BrowserTab) {
  grow_for_sale(tab)
  tab.press("1")
}

// Opens day 62, and sells a First Taste with its tip 24 seconds after the first press.
pub fn open_after_sale() -> BrowserTab {
  tab = open_market("62")
  sell_first_taste(tab)
  expect clocks(tab) == ["3:36", "0:55", "0:41", "1:11"] and takings(tab) == 18
  tab
}

// Takes one swing of the stove: a dip through the cool spell, and a brief one in the warm.
pub fn grow_and_rinse(tab: BrowserTab) {
  wait(0.6s)
  dip_for(tab, 6s)
  wait(1.4s)
  dip_for(tab, 1.2s)
  wait(2.8s)
}

pub fn is_inside(inner: BoundingBox, outer: BoundingBox) -> Bool {
  outer.x - 0.5 <= inner.x
    and inner.x + inner.width <= outer.x + outer.width + 0.5
    and outer.y - 0.5 <= inner.y
    and inner.y + inner.height <= outer.y + outer.height + 0.5
}

// Expects each of these to be wholly in the window, and not to be cut off by the part that it's in.
pub fn expect_in_view(tab: BrowserTab, window: BoundingBox, part: Str, selectors: [Str]) {
  frame = tab.bounding_box(css(part))
  for selector in selectors {
    boxes = tab.bounding_boxes(css("{part} {selector}"))
    expect not boxes.is_empty()
    for box in boxes {
      expect box.height > 0.0 and is_inside(box, frame) and is_inside(box, window)
    }
  }
}

pub fn resize(tab: BrowserTab, width: Int, height: Int) -> BoundingBox {
  tab.resize(width, height)
  wait(0.4s)
  BoundingBox { x: 0.0, y: 0.0, width: F64(width), height: F64(height) }
}

// Leaves a lifted string over cool syrup, with plenty of tiny crystals and just one large one.
pub fn spoil_a_hoarfrost(tab: BrowserTab) {
  grow_one_swing(tab)
  dip_for(tab, 5s)
  wait(0.8s)
}

fn gem_json(size: Int) -> Text {
  `{"size":SIZE,"corners":[{"x":-9,"y":30},{"x":9,"y":30},{"x":0,"y":50}]}`.replace(
    "SIZE",
    "{size}",
  )
}

// Saves a stick as an earlier visit would have.
pub fn store_stick(tab: BrowserTab, order: Str, day: Int, sizes: [Int], stars: Int = 2) {
  text = `{"order":"ORDER","flavor":"cherry","stars":STARS,"seconds":47,"worst_drop":20,"gems":[GEMS],"made_at":"2027-01-DAYT12:00:00Z"}`
    .replace("ORDER", order)
    .replace("STARS", "{stars}")
    .replace("GEMS", sizes.map(gem_json).join(","))
    .replace("DAY", day.zero_pad(2))
  tab.store_file("sticks/{order}", text.bytes)
}
