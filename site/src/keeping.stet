// Keeps each puzzle's plan and best in the browser. Each has a key of its own, so that neither
// damage to one nor a tab that saves one can touch another.
import widgets/toasts
import ./rules/acts { Billing, Puzzle }
import ./rules/attempt { Attempt }
import ./rules/draft
import ./rules/routine { Routine }
import ./rules/solution

// The puzzles whose sways the player has changed in this tab since they were last saved.
var with_new_sways = Set<Billing>()

// The plans that the browser wouldn't take, so that leaving a puzzle doesn't lose them.
var unsaved = Map<Billing, Attempt>()

fn plan_key(billing: Billing) -> Text { "plan/{billing.saved_name()}" }
fn best_key(billing: Billing) -> Text { "best/{billing.saved_name()}" }

// The plan is empty if none is saved, or if it's damaged.
fn saved_plan(puzzle: Puzzle) -> Attempt {
  text = Storage.get(:local, plan_key(puzzle.billing)) else return Attempt(puzzle)
  draft.resume(puzzle, text) else Attempt(puzzle)
}

// Only new sways may take the place of other sways, which may be another tab's newer work.
fn may_replace_saved(attempt: Attempt) -> Bool {
  @with_new_sways.has(attempt.puzzle.billing) or saved_plan(attempt.puzzle).plan == attempt.plan
}

pub fn load_plan(puzzle: Puzzle) -> Attempt {
  match @unsaved.get(puzzle.billing) {
    some(own) if may_replace_saved(own) => own
    else => saved_plan(puzzle)
  }
}

pub fn note_new_sways(billing: Billing) { _ = @with_new_sways.add(billing) }

// A plan that may not replace the saved one gives way to it, which isn't a failure.
pub fn save_plan(attempt: Attempt) {
  has_failed = may_replace_saved(attempt) and not write_plan(attempt)
  if has_failed { hold_unsaved(attempt) } else { forget_unsaved(attempt.puzzle.billing) }
}

// Returns false if the browser wouldn't take it.
fn write_plan(attempt: Attempt) -> Bool {
  text = if attempt.plan.is_empty() { none } else { some(draft.of(attempt)) }
  Storage.set(:local, plan_key(attempt.puzzle.billing), text)
}

fn hold_unsaved(attempt: Attempt) {
  // Every sway is a save, so only the first failure is reported.
  if not @unsaved.has(attempt.puzzle.billing) {
    toasts.show("This browser wouldn't keep your plan.", kind: :error)
  }

  @unsaved[attempt.puzzle.billing] = attempt
}

fn forget_unsaved(billing: Billing) {
  _ = @unsaved.swap_remove(billing)
  _ = @with_new_sways.swap_remove(billing)
}

// Returns none if no best is saved, or if it's damaged.
pub fn load_best(puzzle: Puzzle) -> Routine? {
  solution.parse(puzzle, try Storage.get(:local, best_key(puzzle.billing)))
}

// The old best is read afresh, since another tab may have just beaten it.
pub fn save_best(attempt: Attempt) {
  claim before Storage.set(_, written, value) {
    written == best_key(attempt.puzzle.billing)
      and last Storage.get(_, written) returned found
      and value is some(best)
      and solution.new_best(attempt, found else "") == best
  }

  key = best_key(attempt.puzzle.billing)
  text = solution.new_best(attempt, Storage.get(:local, key) else "") else return
  if not Storage.set(:local, key, text) {
    toasts.show("This browser wouldn't keep your best.", kind: :error)
  }
}
