// What's on the stove: the job, and the string and pot that it's being made on. To replace the
// string, go through kitchen.stet, which minds the market too.
import ./picture/motion { Motion }
import ./rules/batch { Batch }
import ./rules/crystal { Crystal }
import ./rules/day { StringId }
import ./rules/progress { Job }
import ./rules/texture { texture_of }
import ./saved

// All that an Undo has to put back. Only the motion knows the shapes of the pieces at the bottom.
pub type Work { job: Job, pub readonly string: StringId, batch: Batch, motion: Motion }

pub var job = saved.progress.next_job()
pub var batch = Batch(draw_seed())
pub var motion = Motion(@batch)
pub var string: StringId = 0
var newest_string: StringId = 0

pub live texture = texture_of(@batch.crystals)
pub live is_filled = @job.as_order()?.is_filled_by(@texture) else false

// The crystals that a string comes with don't count until the first press.
pub live has_candy = @batch.age > 0 and @texture.grains > 0

// The picture has all the sugar that the ledger says is at the bottom.
tested claim @motion.heap.grains() == @batch.sugar.fallen

fn draw_seed() -> Int { Random.below(1_000_000) }

pub fn hang_over_clean_pot(job: Job) {
  @job = job
  @batch = Batch(draw_seed(), clock: @batch.clock)
  @motion = Motion(@batch)
  number_new_string()
}

pub fn hang_over_same_pot() {
  @batch = @batch.restrung(draw_seed())
  @motion = Motion(@batch, heap: @motion.heap)
  number_new_string()
}

fn number_new_string() {
  @newest_string += 1
  @string = @newest_string
}

// A string that has no candy isn't worth an Undo.
pub fn work_to_keep() -> Work? {
  if not @has_candy { return none }
  Work { job: @job, string: @string, batch: @batch, motion: @motion }
}

pub fn put_back(work: Work) {
  @job = work.job
  @string = work.string
  @batch = work.batch
  @motion = work.motion
}

// This does nothing once the page's first string has been dipped or replaced.
pub fn correct_first_job(job: Job) {
  if @newest_string == 0 and @batch.age == 0 { @job = job }
}

// Returns what fell from the string.
pub fn tick(is_held_down: Bool) -> List<Crystal> {
  fallen = @batch.tick(is_held_down)
  @motion.follow(@batch, fallen)
  fallen
}

pub fn snap() {
  fallen = @batch.snap()
  @motion.follow(@batch, fallen, is_snap: true)
}

pub fn advance_motion(seconds: F64) { @motion.advance(@batch, seconds) }
