// The batch that's on the stove, the button that dips it, and the market day if there is one.
import router
import ./picture/motion { Motion }
import ./rules/batch { Batch, tick_seconds }
import ./rules/customer { DayNumber, Line, flavor_on }
import ./rules/day { Day, StringId }
import ./rules/progress { Job }
import ./rules/score { Score }
import ./rules/stick { Stick }
import ./rules/texture { texture_of, tiny_below }
import ./saved
import ./sound

// Something that can hold the string down. A key goes by its code, since there may be two Enters.
pub type Grip = pointer(Int) | key(Text)

pub var job = saved.progress.next_job()
pub var batch = fresh_batch(0)
pub var motion = Motion(@batch)
var string: StringId = 0
var newest_string: StringId = 0

// During a day the job is free play in its flavor, which is all that's left of it afterward.
pub var day: Day? = none
pub live is_closing_time = @day?.is_over() else false

// The day, once it has had its first press.
pub fn day_under_way() -> Day? {
  if @day is some(day) and day.has_started { day } else { none }
}

pub live texture = texture_of(@batch.crystals)
pub live is_filled = @job.as_order()?.is_filled_by(@texture) else false

// The lines whose customers would buy the string as it is.
pub live buyers = Line.all.filter(line => @day?.can_sell(line, @string, @texture) else false)

// The crystals that a string comes with don't count until the first press.
pub live has_candy = @batch.age > 0 and @texture.grains > 0

// What's on the stove isn't saved, and nor is the day.
task ask_before_leaving {
  run while @has_candy or (@day?.has_started else false)

  await router.ask_before_leaving("Leave, and lose what's on the stove?")
}

// Stars that a crash took come back a moment after the page opens, and the job may then be wrong.
task open_on_first_open_order {
  await until not saved.is_loading

  is_untouched = @newest_string == 0 and @batch.age == 0 and not @is_held_down
  if is_untouched { @job = saved.progress.next_job() }
}

// The picture has all the sugar that the ledger says is at the bottom.
tested claim @motion.heap.grains() == @batch.sugar.fallen

fn draw_seed() -> Int { Random.below(1_000_000) }
fn fresh_batch(clock: Int) -> Batch { Batch(draw_seed(), clock: clock) }

// All that's on the stove. Only the motion knows the shapes of the pieces at the bottom.
pub type Work { job: Job, string: StringId, batch: Batch, motion: Motion }

// Hangs a new string over a full pot, which ends any day. Returns what `swap` does.
pub fn start(job: Job) -> Work? {
  end_day()
  fresh = fresh_batch(@batch.clock)
  hang_new(job, fresh, Motion(fresh))
}

// Hangs a new string for the same job. In a market day that's over the same pot.
pub fn start_over() -> Work? {
  if @day is none { return start(@job) }
  next = @batch.restrung(draw_seed())
  hang_new(@job, next, Motion(next, heap: @motion.heap))
}

pub fn start_day(number: DayNumber) -> Work? {
  taken_off = start(:free(flavor_on(number)))
  @day = Day(number, @string)
  taken_off
}

// Does nothing unless that line's customer would buy the string.
pub fn sell(line: Line) {
  edit today = @day else return
  sale = today.sell(line, @string, @texture, @batch.worst_drop) else return
  score = Score { day: today.number, takings: today.takings() }
  saved.add_stick(Stick.sold(@batch, score.day, sale, Clock.now()))
  saved.record_score(score)
  sound.till()
  _ = start_over()
}

pub live can_snap = not @is_paused and @batch.can_snap()

pub fn snap() {
  if not @can_snap { return }
  (was_filled, earlier_buyers) = (@is_filled, copy @buyers)
  fallen = @batch.snap()
  @motion.follow(@batch, fallen, is_snap: true)
  sound.crack()
  ring_if_newly_wanted(was_filled, earlier_buyers)
}

// Puts back a string that was taken off. That ends any day that it wasn't hung in.
pub fn hang(work: Work) -> Work? {
  if @day is some(day) and not day.has_hung(work.string) { end_day() }
  swap(work)
}

// The candy goes on the shelf, and so it mustn't stay on the stove too.
fn end_day() {
  if @day is none { return }
  @day = none
  if @has_candy {
    saved.add_stick(Stick.of(@batch, none, @job.flavor(), Clock.now()))
  }

  fresh = fresh_batch(@batch.clock)
  _ = hang_new(@job, fresh, Motion(fresh))
}

fn hang_new(job: Job, batch: Batch, motion: Motion) -> Work? {
  @newest_string += 1
  swap(Work { job, string: @newest_string, batch, motion })
}

// Returns what this takes off the stove, if that had any candy, so that it needn't be lost.
fn swap(work: Work) -> Work? {
  taken_off = if @has_candy {
    Work { job: @job, string: @string, batch: @batch, motion: @motion }
  } else {
    none
  }

  @job = work.job
  @string = work.string
  @batch = work.batch
  @motion = work.motion
  taken_off
}

// The string stays down until the last finger or key lets go.
var grips = Set<Grip>()
pub live is_held_down = not @grips.is_empty()

pub fn hold(grip: Grip) {
  sound.wake()
  @grips.add(grip)

  // This isn't left to the next tick, which a very short press doesn't last until.
  if edit @day is some(day) { day.start_clocks() }
}

pub fn let_go(grip: Grip) {
  if @grips.has(grip) { sound.wake() }
  @grips.swap_remove(grip)
}

// A key or a button that's let go in another window is never reported.
task let_go_on_leaving {
  loop {
    await Window.wait_for(["blur"])
    @grips = Set<Grip>()
  }
}

var is_paused = false

// Whatever is held when a dialog opens is let go, so that no dip goes on after it.
pub fn pause() {
  @is_paused = true
  @grips = Set<Grip>()
}

pub fn resume() { @is_paused = false }

// Time that has passed, but hasn't yet made a whole tick. It has to outlast a pause, or the
// forecast would creep ahead of the stove.
var seconds_owed = 0.0

task run_stove {
  run while not @is_paused

  var last_frame = await Window.next_frame()
  loop {
    now = await Window.next_frame()

    // A hidden tab gets no frames, so a long gap counts as a short one.
    seconds = min(now - last_frame, 250.0) / 1000.0
    last_frame = now
    @seconds_owed += seconds
    while @seconds_owed >= tick_seconds and not @is_closing_time {
      @seconds_owed -= tick_seconds
      tick()
    }

    @motion.advance(@batch, seconds)
  }
}

fn tick() {
  (was_dipped, was_slipping, was_filled) = (@batch.is_dipped(), @batch.is_slipping(), @is_filled)
  (seeded, crystals, earlier_buyers) = (@batch.sugar.seeded, @batch.crystals.size, copy @buyers)
  fallen = @batch.tick(@is_held_down)
  @motion.follow(@batch, fallen)
  if edit @day is some(day) { day.tick() }

  if @batch.is_dipped() and not was_dipped { sound.splash() }
  if @batch.is_slipping() and not was_slipping { sound.warn() }
  ring_if_newly_wanted(was_filled, earlier_buyers)
  if @batch.sugar.seeded > seeded { sound.chime(seeded) }
  if @batch.crystals.size < crystals { sound.fizz() }
  for piece in fallen {
    if piece.size() >= tiny_below { sound.plunk(piece.size()) }
  }
}

fn ring_if_newly_wanted(was_filled: Bool, earlier_buyers: [Line]) {
  if @is_filled and not was_filled { sound.bell() }
  if @buyers.any(line => not earlier_buyers.has(line)) { sound.bell() }
}
