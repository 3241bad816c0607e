import ./draft
import ./outlook { Prospect }
import ./pose { Pose }

type Edit = sway(Direction) | pick(place: u8) | cut
type Edits = List<Edit> where it.size <= 30

// The ticket's rules for a plan, written plainly and apart from Attempt.
data Model { start: Pose, plan: List<Direction> = [], marker: Int = 0 }

fn Model.pose_after(self, count: Int) -> Pose? {
  var pose = @start
  for direction in @plan[..count] {
    if pose.tangles() == 0 { return none }
    pose = try pose.after(direction)
  }

  pose
}

fn Model.apply(edit self, step: Edit) {
  match step {
    :sway(direction) => {
      later = @plan[min(@marker + 1, @plan.size)..]
      edited = Model { ..self, plan: @plan[..@marker] + [direction] + later, marker: @marker + 1 }
      if edited.pose_after(edited.marker) is not none { self = edited }
    }
    :pick(place) => if place <= @plan.size and @pose_after(place) is not none { @marker = place }
    :cut => @plan.truncate(@marker)
  }
}

fn Model.prospect(self, place: Int) -> Prospect {
  if @pose_after(place + 1) is some(after) { return :leaves(after.tangles()) }
  before = @pose_after(place) else return :out_of_reach
  if before.tangles() == 0 { return :out_of_reach }
  :refused(before.mishap(@plan[place]) else panic("the sway is safe"))
}

// The first two acts are often solved by chance, and the other two refuse many sways.
const puzzles: List<Puzzle> = [Puzzle(:act(1)), Puzzle(:act(2)), Puzzle(:act(3)), Puzzle(:act(10))]

test "however a plan is edited, it agrees with a plain model, and can be saved" (edits: Edits) {
  set_time_limit(120s)
  for puzzle in puzzles {
    var attempt = Attempt(puzzle), model = Model { start: puzzle.start }
    for step in edits {
      match step {
        :sway(direction) => {
          _ = attempt.sway(direction)
          model.apply(step)
        }
        :pick(number) => {
          // Most picks should land in the plan, and some just past it.
          place = number % (model.plan.size + 2)
          _ = attempt.move_to(place)
          model.apply(:pick(u8(place)))
        }
        :cut => {
          attempt.cut()
          model.apply(step)
        }
      }

      expect attempt.plan == model.plan and attempt.marker() == model.marker
      expect model.pose_after(model.marker) == attempt.routine.pose()
      expect outlook.prospects(attempt) == List.filled_by(model.plan.size, i => model.prospect(i))
    }

    expect draft.resume(puzzle, draft.of(attempt)) == attempt
  }
}
