// The state of the act that's being played.
import storage
import ./band
import ./keeping
import ./motion
import ./music
import ./rules/acts { Billing, Puzzle }
import ./rules/attempt { Attempt }
import ./rules/hints { Hint, hint_for }
import ./rules/hoop { Direction }
import ./rules/outlook
import ./rules/pose { Mishap }
import ./rules/progress { Progress, stars_for }
import ./rules/routine { Routine }
import ./rules/solution
import ./words

pub type Reply = refusal(Mishap) | hint(Hint) | no_show

var attempt = Attempt(Puzzle(:act(1)))

// The opening number, or a link's show. She performs it in place of the player's routine, which
// can't be changed meanwhile.
var watched: Routine? = none

// The answer to the player's last step, which is shown in place of the act's tip.
pub var reply: Reply? = none

// The sway that the player is pointing at, whose effect the chart shows.
pub var aim: Direction? = none

// The shortest solution that the player has found to this puzzle.
pub var best: Routine? = none

live saved = storage.slot("progress", Progress())
live other_tabs = storage.watch("best/", on.outside_change: recall_best())

pub live progress = @saved.value
pub live puzzle = @attempt.puzzle
pub live plan = @attempt.plan
pub live prospects = outlook.prospects(@attempt)
pub live has_sways_ahead = @attempt.marker() < @plan.size
pub live is_watching = @watched is not none
pub live rehearsal = @watched else @attempt.routine
pub live pose = @rehearsal.pose()
pub live sway_count = @rehearsal.sways.size
pub live is_solved = @pose.is_rainbow()
pub live stars = stars_for(@sway_count, @puzzle.par)

pub live remark = match @reply {
  some(:refusal(mishap)) => words.refusal(mishap, @pose)
  some(:hint(hint)) => words.advice(hint)
  some(:no_show) => words.no_show
  none if @is_watching => words.announcement(@sway_count, @puzzle.par)
  none if @is_solved => words.praise(@sway_count, @puzzle.par)
  none => if @pose.choices() == 0 { words.dead_end } else { @puzzle.tip }
}

// Opens a puzzle to be played, unless `show` has the letters of a solution to watch.
pub fn begin(billing: Billing, show: Str?) {
  claim never uses Storage.set

  @attempt = keeping.load_plan(Puzzle(billing))
  recall_best()
  @watched = if show is some(letters) { solution.parse(@puzzle, letters) } else { none }
  set_stage()
  if show is not none and not @is_watching { @reply = :no_show }
}

pub fn perform_opening_number() {
  @watched = acts.opening_number()
  set_stage()
  motion.replay()
}

fn set_stage() {
  @reply = none
  @aim = none
  motion.cut_to(@rehearsal)
}

pub fn aim_at(direction: Direction?) {
  @aim = if @is_solved { none } else { direction }
}

pub fn sway(direction: Direction) {
  if @is_watching or @is_solved { return }
  if @attempt.sway(direction) {
    move_on()
  } else if @pose.mishap(direction) is some(mishap) {
    refuse(mishap)
    motion.balk(direction)
  }
}

// Moves the marker to the plan's sway of this number, where 0 is Start.
pub fn pick(number: Size) {
  from = @attempt.marker()
  if @is_watching or number == from { return }
  if @attempt.move_to(number) {
    if number > from { move_on() } else { follow_plan() }
  } else if @prospects.get(number - 1) is some(:refused(mishap)) {
    refuse(mishap)

    // The chart can only show what's at risk if the hoops are where the sway would find them.
    if number == from + 1 { motion.balk(@plan[from]) }
  }
}

pub fn undo() {
  if @attempt.marker() > 0 { pick(@attempt.marker() - 1) }
}

pub fn redo() { pick(@attempt.marker() + 1) }

pub fn cut() {
  if @is_watching or not @has_sways_ahead { return }
  @attempt.cut()
  save()
  @reply = none
}

pub fn restart() {
  if @is_watching { return }
  @attempt = Attempt(@puzzle)
  follow_plan()
}

pub fn ask_for_hint() {
  if @is_watching { return }
  @reply = hint_for(@attempt).map(hint => Reply.hint(hint))
}

fn refuse(mishap: Mishap) {
  @reply = :refusal(mishap)
  band.play(music.clatter)
}

// She has come to a later sway, whether it's new or was ahead.
fn move_on() {
  proved require not @is_watching

  follow_plan()
  band.play(music.for_sway(@rehearsal, @sway_count - 1))
  if @is_solved { @aim = none }
}

fn follow_plan() {
  proved require not @is_watching

  save()
  @reply = none
  motion.follow(@rehearsal)
}

// The stars go first, in case there's no room for the rest.
fn save() {
  // Watching a show never changes the player's stars, plans or bests.
  proved require not @is_watching

  if @is_solved {
    save_stars(@attempt)
    keeping.save_best(@attempt)
    recall_best()
  }

  keeping.save_plan(@attempt)
}

fn save_stars(finished: Attempt) { @saved.change(it => it.record(finished)) }

fn recall_best() { @best = keeping.load_best(@puzzle) }
