// Keeps each puzzle's plan and best in the browser. Each has a key of its own, so that neither
// damage to one nor a tab that saves one can touch another.
import widgets/toasts
import ./rules/acts { Billing, Puzzle }
import ./rules/attempt { Attempt }
import ./rules/draft
import ./rules/progress
import ./rules/routine { Routine }
import ./rules/solution

// The plans that the browser wouldn't take, so that leaving a puzzle doesn't lose them.
var unsaved = Map<Billing, Attempt>()

fn plan_key(billing: Billing) -> Text { "plan/{progress.key_of(billing)}" }
fn best_key(billing: Billing) -> Text { "best/{progress.key_of(billing)}" }

// The plan is empty if none is saved, or if it's damaged.
pub fn load_plan(puzzle: Puzzle) -> Attempt {
  if @unsaved.get(puzzle.billing) is some(attempt) { return attempt }
  text = Storage.get(:local, plan_key(puzzle.billing)) else return Attempt(puzzle)
  draft.resume(puzzle, text) else Attempt(puzzle)
}

pub fn save_plan(attempt: Attempt) {
  billing = attempt.puzzle.billing
  text = if attempt.plan.is_empty() { none } else { some(draft.of(attempt)) }
  if Storage.set(:local, plan_key(billing), text) {
    _ = @unsaved.swap_remove(billing)
    return
  }

  // Every sway is a save, so only the first failure is reported.
  if not @unsaved.has(billing) {
    toasts.show("This browser wouldn't keep your plan.", kind: :error)
  }

  @unsaved[billing] = attempt
}

// Returns none if no best is saved, or if it's damaged.
pub fn load_best(puzzle: Puzzle) -> Routine? {
  solution.parse(puzzle, try Storage.get(:local, best_key(puzzle.billing)))
}

// The old best is read afresh, since another tab may have just beaten it.
pub fn save_best(attempt: Attempt) {
  claim before Storage.set(_, written, value) {
    written == best_key(attempt.puzzle.billing)
      and last Storage.get(_, written) returned found
      and value is some(best)
      and solution.new_best(attempt, found else "") == best
  }

  key = best_key(attempt.puzzle.billing)
  text = solution.new_best(attempt, Storage.get(:local, key) else "") else return
  if not Storage.set(:local, key, text) {
    toasts.show("This browser wouldn't keep your best.", kind: :error)
  }
}
