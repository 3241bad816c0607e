// The state of the act that's being played.
import storage
import ./band
import ./keeping
import ./motion
import ./music
import ./rules/acts { Billing, Puzzle }
import ./rules/attempt { Attempt }
import ./rules/hints { Hint, hint_for }
import ./rules/hoop { Direction }
import ./rules/outlook
import ./rules/pose { Mishap }
import ./rules/progress { Progress, stars_for }
import ./rules/routine { Routine }
import ./rules/solution
import ./words

// What a player can do to a puzzle. `pick` has the number of one of the plan's sways, or 0 for
// Start.
pub type Step = sway(Direction) | pick(number: Size) | undo | redo | cut | restart | hint

// How a step has changed the attempt.
type Change =
  | forward
  | backward
  // A made sway has gone, so no sway leads from the old hoops to the new. She stops short if
  // another that was made can no longer be.
  | jump(stops_short: Bool)
  // The hoops are where they were, so a show goes on.
  | only_ahead

pub type Reply = refusal(Mishap) | stopped_short(Mishap) | hint(Hint) | no_show

var attempt = Attempt(Puzzle(:act(1)))

// The opening number, or a link's show. She performs it in place of the player's routine, which
// can't be changed meanwhile.
var watched: Routine? = none

// The answer to the player's last step, which is shown in place of the act's tip.
pub var reply: Reply? = none

// Whether the page is waiting for a sway to remove.
pub var is_removing = false

// The sway that the player is pointing at, whose effect the chart shows.
pub var aim: Direction? = none

// The shortest solution that the player has found to this puzzle.
pub var best: Routine? = none

live saved = storage.slot("progress", Progress())
live other_tabs = storage.watch("best/", on.outside_change: recall_best())

pub live progress = @saved.value
pub live puzzle = @attempt.puzzle
pub live plan = @attempt.plan
pub live prospects = outlook.prospects(@attempt)
pub live has_sways_ahead = @attempt.marker() < @plan.size
pub live is_watching = @watched is not none

// The routine on the stage, which is the player's own unless a show is being watched.
pub live routine = @watched else @attempt.routine
pub live pose = @routine.pose()
pub live sway_count = @routine.sways.size
pub live is_solved = @pose.is_rainbow()
pub live stars = stars_for(@sway_count, @puzzle.par)

pub live remark = match @reply {
  _ if @is_removing => words.pick_to_remove
  some(:refusal(mishap)) => words.refusal(mishap, @pose)
  some(:stopped_short(mishap)) => words.stopped_short(@sway_count + 1, mishap, @pose)
  some(:hint(hint)) => words.advice(hint)
  some(:no_show) => words.no_show
  none if @is_watching => words.announcement(@sway_count, @puzzle.par)
  none if @is_solved => words.praise(@sway_count, @puzzle.par)
  none => if @pose.choices() == 0 { words.dead_end } else { @puzzle.tip }
}

// Opens a puzzle to be played, unless `show` has the letters of a solution to watch.
pub fn begin(billing: Billing, show: Str?) {
  claim never uses Storage.set

  @attempt = keeping.load_plan(Puzzle(billing))
  recall_best()
  @watched = if show is some(letters) { solution.parse(@puzzle, letters) } else { none }
  set_stage()
  if show is not none and not @is_watching { @reply = :no_show }
}

pub fn perform_opening_number() {
  @watched = acts.opening_number()
  set_stage()
  motion.replay()
}

fn set_stage() {
  stop_removing()
  @reply = none
  @aim = none
  motion.jump_to(@routine)
}

pub fn aim_at(direction: Direction?) {
  @aim = if @is_solved { none } else { direction }
}

pub fn toggle_removing() {
  if @is_watching or @plan.is_empty() { return }
  @is_removing = not @is_removing
}

pub fn stop_removing() { @is_removing = false }

// Every step of the player's comes through here.
pub fn play(step: Step) {
  if @is_watching { return }
  (plan_before, marker) = (@plan, @attempt.marker())

  // Any edit of the attempt has the whole row worked out again, so the `if`s skip idle steps.
  outcome: Change? = match step {
    :sway(direction) if not @is_solved => if @attempt.sway(direction) { :forward } else { none }
    :pick(number) if @is_removing and number > 0 => remove(edit @attempt, number - 1)
    :pick(number) if number != marker => move_marker(edit @attempt, number)
    :undo if marker > 0 => move_marker(edit @attempt, marker - 1)
    :redo if @has_sways_ahead => move_marker(edit @attempt, marker + 1)
    :cut if @has_sways_ahead => {
      @attempt.cut()
      :only_ahead
    }
    :restart => {
      @attempt = Attempt(@puzzle)
      :backward
    }
    else => none
  }

  if outcome is some(change) {
    save(plan_before)
    present(change)
  } else {
    answer(step)
  }

  stop_removing()
}

// This and `remove` change no var themselves, so the prover can tell that no show begins in them.
fn move_marker(edit attempt: Attempt, number: Size) -> Change? {
  from = attempt.marker()
  if not attempt.move_to(number) { return none }
  if number > from { :forward } else { :backward }
}

fn remove(edit attempt: Attempt, index: Size) -> Change {
  // Nothing is removed unless the page was waiting for a sway to remove.
  proved require @is_removing

  from = attempt.marker()
  attempt.remove(index)
  if index < from { :jump(stops_short: attempt.marker() < from - 1) } else { :only_ahead }
}

// Brings the words, the animation and the band up to date.
fn present(change: Change) {
  @reply = none
  if @is_solved { @aim = none }
  match change {
    :forward => {
      motion.follow(@routine)
      chime()
    }
    :backward => motion.follow(@routine)
    :jump(stops_short) => {
      motion.jump_to(@routine)
      if @is_solved { chime() }
      if stops_short and @prospects[@sway_count] is :refused(mishap) {
        @reply = :stopped_short(mishap)
      }
    }
    :only_ahead => {}
  }
}

fn chime() { band.play(music.for_sway(@routine, @sway_count - 1)) }

// A step that has changed nothing may still get a reply.
fn answer(step: Step) {
  match step {
    :sway(direction) => if not @is_solved and @pose.mishap(direction) is some(mishap) {
      refuse(mishap)
      motion.balk(direction)
    }
    :pick(number) => explain_if_refused(number)
    :redo => explain_if_refused(@attempt.marker() + 1)
    :hint => @reply = hint_for(@attempt).map(hint => Reply.hint(hint))
    :undo | :cut | :restart => {}
  }
}

fn explain_if_refused(number: Size) {
  some(:refused(mishap)) = @prospects.get(number - 1) else return
  refuse(mishap)

  // The chart can only show what's at risk if the hoops are where the sway would find them.
  if number == @attempt.marker() + 1 { motion.balk(@plan[number - 1]) }
}

fn refuse(mishap: Mishap) {
  @reply = :refusal(mishap)
  band.play(music.clatter)
}

// The stars go first, in case there's no room for the rest.
fn save(plan_before: [Direction]) {
  // Watching a show never changes the player's stars, plans or bests.
  proved require not @is_watching

  if @is_solved {
    save_stars(@attempt)
    keeping.save_best(@attempt)
    recall_best()
  }

  if @plan != plan_before { keeping.note_new_sways(@puzzle.billing) }
  keeping.save_plan(@attempt)
}

fn save_stars(finished: Attempt) { @saved.change(it => it.record(finished)) }

fn recall_best() { @best = keeping.load_best(@puzzle) }
