import ./draft
import ./letters
import ./outlook { Prospect }
import ./pose { Pose }

type Edit = sway(Direction) | pick(number: u8) | cut | remove(index: u8)
type Edits = List<Edit> where it.size <= 30

// README.md's rules for a plan, written plainly and apart from Attempt.
data Model { start: Pose, plan: List<Direction> = [], marker: Int = 0 }

fn Model.pose_after(self, count: Int) -> Pose? {
  var pose = @start
  for direction in @plan[..count] {
    if pose.tangles() == 0 { return none }
    pose = try pose.after(direction)
  }

  pose
}

fn Model.apply(edit self, step: Edit) {
  match step {
    :sway(direction) => {
      later = @plan[min(@marker + 1, @plan.size)..]
      edited = Model { ..self, plan: @plan[..@marker] + [direction] + later, marker: @marker + 1 }
      if edited.pose_after(edited.marker) is not none { self = edited }
    }
    :pick(number) => if number <= @plan.size and @pose_after(number) is not none {
      @marker = number
    }
    :cut => @plan.truncate(@marker)
    :remove(index) => {
      @plan = @plan[..index] + @plan[index + 1..]
      if index < @marker { @marker -= 1 }
      while @pose_after(@marker) is none { @marker -= 1 }
    }
  }
}

fn Model.prospect(self, index: Int) -> Prospect {
  if @pose_after(index + 1) is some(after) { return :leaves(after.tangles()) }
  before = @pose_after(index) else return :out_of_reach
  if before.tangles() == 0 { return :out_of_reach }
  :refused(before.mishap(@plan[index]) else panic("the sway is safe"))
}

// The first two acts are often solved by chance, and the other two refuse many sways.
const puzzles: List<Puzzle> = [Puzzle(:act(1)), Puzzle(:act(2)), Puzzle(:act(3)), Puzzle(:act(10))]

test "however a plan is edited, it agrees with a plain model, and can be saved" (edits: Edits) {
  set_time_limit(120s)
  for puzzle in puzzles {
    var attempt = Attempt(puzzle), model = Model { start: puzzle.start }
    for step in edits {
      match step {
        :sway(direction) => {
          _ = attempt.sway(direction)
          model.apply(step)
        }
        :pick(drawn) => {
          // Most picks should land in the plan, and some just past it.
          number = drawn % (model.plan.size + 2)
          _ = attempt.move_to(number)
          model.apply(:pick(u8(number)))
        }
        :cut => {
          attempt.cut()
          model.apply(step)
        }
        :remove(drawn) => {
          if model.plan.is_empty() { continue }
          index = drawn % model.plan.size
          attempt.remove(index)
          model.apply(:remove(u8(index)))
        }
      }

      expect attempt.plan == model.plan and attempt.marker() == model.marker
      expect model.pose_after(model.marker) == attempt.routine.pose()
      expect outlook.prospects(attempt) == List.filled_by(model.plan.size, i => model.prospect(i))
    }

    expect draft.resume(puzzle, draft.of(attempt)) == attempt
  }
}

// The plan that's left when the sway of this number is removed, with all of `made` made before.
fn without(puzzle: Puzzle, made: Str, number: Size) -> Text {
  var attempt = Attempt(puzzle, plan: letters.parse(made) else panic("those aren't sways"))
  if not attempt.move_to(made.size) { panic("those sways can't be made") }
  attempt.remove(number - 1)
  left = letters.of(attempt.plan)
  "{left[..attempt.marker()]}|{left[attempt.marker()..]}"
}

test "a removal keeps the marker's place, unless a sway is now refused or a rainbow comes sooner" {
  expect without(Puzzle(:act(10)), "BBLFR", 2) == "BLFR|"
  expect without(Puzzle(:act(10)), "BFFR", 1) == "|FFR"
  expect without(Puzzle(:act(1)), "BLB", 1) == "L|B"
  expect without(Puzzle(:act(1)), "L", 1) == "|"
}
