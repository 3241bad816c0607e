// Finds the shortest way to a rainbow, for each act's par and for hints.
import ./hoop { Direction }
import ./pose { Pose }

// Whether all of these sways can be made in turn, and end in a rainbow. Unlike `solution.solves`,
// it lets them pass through an earlier rainbow, as `search` does, so par is the fewest of any sways
// at all. Stars are measured against par, so they use this too. That lets in nothing more, since
// they go only to an Attempt, which never goes past a rainbow.
pub spec fn sorts(pose: Pose, sways: [Direction]) -> Bool {
  first = sways.first() else return pose.is_rainbow()
  next = pose.after(first) else return false
  sorts(next, sways[1..])
}

// Looks for a solution that has exactly `length` sways.
fn search(pose: Pose, length: Size) -> List<Direction>? {
  claim if result is some(sways) { sways.size == length and sorts(pose, sways) }
  claim if result is none {
    every other: [Direction] { other.size != length or not sorts(pose, other) }
  }

  if length == 0 {
    return if pose.is_rainbow() { some([]) } else { none }
  }

  for sway in Direction.all {
    next = pose.after(sway) else continue
    var sways = search(next, length - 1) else continue
    sways.insert(0, sway)
    return sways
  }

  none
}

// Returns none if there's no solution of up to `limit` sways. The work can grow fourfold with each
// sway, so the limit should be small.
pub fn shortest(pose: Pose, limit: Size) -> List<Direction>? {
  claim if result is some(sways) { sways.size <= limit and sorts(pose, sways) }
  claim every other: [Direction] {
    if sorts(pose, other) { other.size >= (result?.size else limit + 1) }
  }

  for length in 0..=limit {
    if search(pose, length) is some(sways) { return sways }
  }

  none
}
