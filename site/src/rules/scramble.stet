// Makes puzzles by playing backward from a rainbow, so that there's always a way home.
import random { Rng }
import ./hoop { Direction, Hoop, HoopSize, lift }
import ./pose { Pose }
import ./solver

const dozen = 12
const steps_back = 6
const fewest_tangles = 12
const fewest_choices = 3

// The same seed always gives the same puzzle.
pub fn tangled_dozen(seed: Int) -> Pose {
  var rng = random.new(seed)
  loop {
    pose = walk_back(random_rainbow(edit rng), edit rng) else continue
    if is_worth_playing(pose) { return pose }
  }
}

// It has to look tangled, begin with a real choice, and have no shortcut.
fn is_worth_playing(pose: Pose) -> Bool {
  pose.tangles() >= fewest_tangles
    and pose.choices() >= fewest_choices
    and solver.shortest(pose, steps_back - 1) is none
}

fn random_rainbow(edit rng: Rng) -> Pose {
  var sizes = List.filled_by(dozen, i => HoopSize.all[i % 3])
  rng.shuffle(edit sizes)
  var hoops = List<Hoop>()
  for i, size in sizes {
    hoops.push(Hoop { size, lean: Direction.all[rng.below(4)], height: dozen - i })
  }

  Pose.from_hoops(hoops) else panic("a rainbow's heights all differ")
}

// Returns none if it comes to a pose that no sway leads to.
fn walk_back(take from: Pose, edit rng: Rng) -> Pose? {
  var pose = from
  for _ in 0..steps_back {
    earlier = Direction.all.filter_map(sway => pose_before(pose, sway))
    pose = try rng.choice(earlier)
  }

  pose
}

// Returns the pose from which `sway` leads to this one, if there is one.
fn pose_before(pose: Pose, sway: Direction) -> Pose? {
  earlier = try Pose.from_hoops(pose.hoops.map(hoop => hoop_before(hoop, sway)))
  if earlier.mishap(sway) is not none { return none }
  earlier
}

fn hoop_before(hoop: Hoop, sway: Direction) -> Hoop {
  lean = hoop.lean.turned(-hoop.size.quarters)
  Hoop { size: hoop.size, lean, height: hoop.height - lift(lean, sway) }
}
