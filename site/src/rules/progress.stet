// The stars that the player has earned.
import json { Json }
import ./acts { Billing, act_count }
import ./attempt { Attempt }
import ./solver

pub type Stars = Int where 0 <= it <= 3

pub fn stars_for(sway_count: Size, par: Size) -> Stars {
  claim result >= 1
  claim (result == 3) == (sway_count <= par)
  claim (result == 2) == (sway_count == par + 1 or sway_count == par + 2)

  if sway_count <= par { 3 } else if sway_count - par <= 2 { 2 } else { 1 }
}

// Other modules can add stars only through `record`, though any that are read as JSON are believed.
pub type Progress {
  // Each puzzle's most stars, and not its best solution. This name is saved, so it mustn't change.
  best: Map<Text, Stars> = Map(),
}

pub Progress is Json

pub fn Progress.new() -> Progress {
  claim every billing: Billing { result.stars(billing) == 0 }

  Progress {}
}

pub fn Progress.stars(self, billing: Billing) -> Stars { @best.get(billing.saved_name()) else 0 }

pub fn Progress.record(edit self, attempt: Attempt) {
  spec puzzle = attempt.puzzle
  spec sways = attempt.routine.sways

  // Stars go only to sways that lead from this puzzle's own start to a rainbow.
  claim if solver.sorts(puzzle.start, sways) {
    @stars(puzzle.billing)
      == max(stars_for(sways.size, puzzle.par), (old self).stars(puzzle.billing))
  } else {
    identical(self, old self)
  }

  claim every other: Billing {
    other == puzzle.billing or @stars(other) == (old self).stars(other)
  }

  if not attempt.is_solved() { return }
  @award(attempt.puzzle.billing, stars_for(attempt.marker(), attempt.puzzle.par))
}

fn Progress.award(edit self, billing: Billing, stars: Stars) {
  // Playing again can never cost a star, and changes no other puzzle's.
  claim @stars(billing) == max(stars, old @stars(billing))
  claim every other: Billing { other == billing or @stars(other) == (old self).stars(other) }

  @best[billing.saved_name()] = max(stars, @stars(billing))
}

pub fn Progress.stars_in_acts(self) -> Int {
  var total = 0
  for number in 1..=act_count { total += @stars(:act(number)) }

  total
}

// The first puzzle that's unsolved, starting at `from`.
pub fn Progress.first_unsolved(self, from: Billing) -> Billing {
  var billing = from
  for _ in 0..@best.size {
    if @stars(billing) == 0 { break }
    billing = billing.next()
  }

  billing
}

expect [5, 6, 7, 8].map(count => stars_for(count, 5)) == [3, 2, 2, 1]

test "the first unsolved puzzle may be one that was skipped, or an encore" {
  var progress = Progress {}
  for number in 2..=12 { progress.award(:act(number), 2) }

  progress.award(:encore(1), 3)
  expect progress.first_unsolved(:act(1)) == :act(1)
  progress.award(:act(1), 1)
  expect progress.first_unsolved(:act(1)) == :encore(2)
  expect progress.stars_in_acts() == 23
}
