// Keeps each puzzle's plan and best in the browser. Each has a key of its own, so that neither
// damage to one nor a tab that saves one can touch another.
import widgets/toasts
import ./rules/acts { Billing, Puzzle }
import ./rules/attempt { Attempt }
import ./rules/draft
import ./rules/routine { Routine }
import ./rules/solution

// `has_new_sways` is false if the player has only moved the marker.
data Unsaved { attempt: Attempt, has_new_sways: Bool }

// The plans that the browser wouldn't take, so that leaving a puzzle doesn't lose them.
var unsaved = Map<Billing, Unsaved>()

fn plan_key(billing: Billing) -> Text { "plan/{billing.saved_name()}" }
fn best_key(billing: Billing) -> Text { "best/{billing.saved_name()}" }

// The plan is empty if none is saved, or if it's damaged.
fn saved_plan(puzzle: Puzzle) -> Attempt {
  text = Storage.get(:local, plan_key(puzzle.billing)) else return Attempt(puzzle)
  draft.resume(puzzle, text) else Attempt(puzzle)
}

// Only new sways may take the place of other sways, which may be another tab's newer work.
fn may_replace_saved(attempt: Attempt, has_new_sways: Bool) -> Bool {
  has_new_sways or saved_plan(attempt.puzzle).plan == attempt.plan
}

pub fn load_plan(puzzle: Puzzle) -> Attempt {
  match @unsaved.get(puzzle.billing) {
    some(own) if may_replace_saved(own.attempt, own.has_new_sways) => own.attempt
    else => saved_plan(puzzle)
  }
}

// `is_edited` says whether the player's last step changed the plan's sways.
pub fn save_plan(attempt: Attempt, is_edited: Bool) {
  billing = attempt.puzzle.billing
  has_new_sways = is_edited or (@unsaved.get(billing) is some(own) and own.has_new_sways)
  if not may_replace_saved(attempt, has_new_sways) {
    _ = @unsaved.swap_remove(billing)
    return
  }

  text = if attempt.plan.is_empty() { none } else { some(draft.of(attempt)) }
  if Storage.set(:local, plan_key(billing), text) {
    _ = @unsaved.swap_remove(billing)
    return
  }

  // Every sway is a save, so only the first failure is reported.
  if not @unsaved.has(billing) {
    toasts.show("This browser wouldn't keep your plan.", kind: :error)
  }

  @unsaved[billing] = Unsaved { attempt, has_new_sways }
}

// Returns none if no best is saved, or if it's damaged.
pub fn load_best(puzzle: Puzzle) -> Routine? {
  solution.parse(puzzle, try Storage.get(:local, best_key(puzzle.billing)))
}

// The old best is read afresh, since another tab may have just beaten it.
pub fn save_best(attempt: Attempt) {
  claim before Storage.set(_, written, value) {
    written == best_key(attempt.puzzle.billing)
      and last Storage.get(_, written) returned found
      and value is some(best)
      and solution.new_best(attempt, found else "") == best
  }

  key = best_key(attempt.puzzle.billing)
  text = solution.new_best(attempt, Storage.get(:local, key) else "") else return
  if not Storage.set(:local, key, text) {
    toasts.show("This browser wouldn't keep your best.", kind: :error)
  }
}
