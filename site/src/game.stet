// The state of the act that's being played.
import storage
import ./motion
import ./rules/acts { Billing, Puzzle }
import ./rules/hoop { Direction }
import ./rules/progress { Progress, stars_for }
import ./rules/routine { Routine }
import ./words

pub var puzzle = Puzzle(:act(1))
pub var rehearsal = Routine(@puzzle.start)

// The answer to the player's last step, which is shown in place of the act's tip.
pub var remark: Text? = none

// The sway that the player is pointing at, whose effect the chart shows.
pub var aim: Direction? = none

live saved = storage.slot("progress", Progress {})

pub live progress = @saved.value
pub live pose = @rehearsal.pose()
pub live sway_count = @rehearsal.sways.size
pub live is_solved = @pose.is_rainbow()
pub live stars = stars_for(@sway_count, @puzzle.par)

pub fn begin(billing: Billing) {
  @puzzle = Puzzle(billing)
  @rehearsal = Routine(@puzzle.start)
  @remark = none
  @aim = none
  motion.cut_to(@rehearsal)
}

pub fn aim_at(direction: Direction?) {
  @aim = if @is_solved { none } else { direction }
}

pub fn sway(direction: Direction) {
  if @is_solved { return }
  @remark = @pose.mishap(direction).map(mishap => words.refusal(mishap, @pose))
  if @rehearsal.sway(direction) { motion.follow(@rehearsal) } else { motion.balk(direction) }
  if @is_solved { finish() }
}

fn finish() {
  @aim = none
  (billing, earned) = (@puzzle.billing, @stars)
  @saved.change(it => it.award(billing, earned))
}

pub fn undo() {
  if @sway_count > 0 { rewind(@sway_count - 1) }
}

pub fn restart() { rewind(0) }

fn rewind(count: Size) {
  @rehearsal.rewind(count)
  @remark = none
  motion.follow(@rehearsal)
}
