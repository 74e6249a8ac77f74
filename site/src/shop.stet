// What the player does between dips, and the dialog that's open for it.
import widgets/dialog as dialogs
import widgets/toasts
import ./game_loop
import ./kitchen
import ./market
import ./rules/customer { DayNumber, last_day }
import ./rules/day { Day }
import ./rules/progress { Job }
import ./rules/stick { Stick }
import ./saved
import ./sound
import ./stove { Work }
import ./words

pub type Dialog = order_book | served(Stick) | inspecting(key: Text, stick: Stick) | summary(Day)

pub var dialog: Dialog? = none

pub fn open(dialog: Dialog) {
  @dialog = dialog
  game_loop.pause()
}

pub fn close() {
  @dialog = none
  game_loop.resume()
}

// Moves the string's candy to the shelf, and hangs a new string. That's for the next order if this
// one has been filled.
pub fn shelve() {
  stick = Stick.of(stove.batch, stove.job.as_order(), stove.job.flavor(), Clock.now())
  saved.add_stick(stick)
  sound.fanfare(stick.stars)
  _ = kitchen.change_job(if stick.order is none { stove.job } else { saved.progress.next_job() })
  open(:served(stick))
}

pub type Choice = job(Job) | market(DayNumber?)

// A day has no Undo, so this asks before it ends one. Either answer closes the book.
pub action choose(choice: Choice) {
  skip if running

  if market.day_under_way() is some(day) and not await ask_to_end(day) {
    close()
    return
  }

  match choice {
    :job(job) => take_on(job)
    :market(number) => go_to_market(number)
  }

  close()
}

fn ask_to_end(day: Day) -> Bool {
  await dialogs.confirm(
    "End day {day.number}?",
    detail: "Its takings so far are {words.coins(day.takings())}.",
    accept: "End the day",
    decline: "Keep selling",
    is_destructive: true,
  )
}

fn take_on(job: Job) { offer_undo(kitchen.change_job(job)) }

// A day that's given no number has one drawn.
fn go_to_market(number: DayNumber?) {
  offer_undo(kitchen.change_to_market(number else (1 + Random.below(last_day))))
}

pub fn start_over() { offer_undo(kitchen.replace_string()) }

task close_market {
  run while market.is_closing_time

  day = copy market.day else return
  _ = kitchen.change_job(stove.job)
  sound.fanfare(0)
  open(:summary(day))
}

// Candy that's been taken off the stove can be had back for a few seconds, and so can any that's
// taken off to make room for it again.
action offer_undo(taken_off: Work?) {
  overlap if running

  var rinsed = taken_off
  while rinsed is some(work) {
    if not await toasts.show_with_button("The old string was rinsed off.", "Undo") { return }
    rinsed = kitchen.undo(work)

    // If that ended the day, there's nothing left to ask about.
    if market.day is none { choose.stop() }
  }
}

pub action eat(key: Text, stick: Stick) {
  overlap if running

  saved.remove_stick(key)
  close()
  if await toasts.show_with_button("Crunch. You ate the {stick.title()}.", "Undo") {
    saved.restore_stick(key, stick)
  }
}
