// The puzzles: twelve acts that grow from two hoops to a dozen, and then 65,536 encores.
import ./hoop { Direction }
import ./notation { pose_of }
import ./pose { Pose }
import ./routine { Routine }
import ./scramble
import ./solver

pub const act_count = 12

const longest_par = 8

pub type ActNumber = Int where 1 <= it <= act_count
pub type Billing = act(ActNumber) | encore(u16)

// `par` is the fewest sways that sort the hoops.
pub type Puzzle {
  pub readonly billing: Billing,
  pub readonly title: Text,
  pub readonly tip: Text,
  pub readonly start: Pose,
  pub readonly par: Size,
}
  claim @start == start_of(@billing)
  claim any sways: [Direction] { solver.sorts(@start, sways) and sways.size == @par }
  claim every sways: [Direction] {
    if solver.sorts(@start, sways) { sways.size >= @par }
  }

data Act { title: Text, tip: Text, hoops: Text }

const acts: List<Act> = [
  Act {
    title: "Trading Places",
    tip: "Red belongs above violet. Sway the way a hoop's arrow points and it climbs, while a hoop that points the other way sinks.",
    hoops: "S<7 L>8",
  },
  Act {
    title: "Round and Round",
    tip: "After every sway, every hoop turns clockwise: large ones by a quarter, medium by two and small by three.",
    hoops: "S>6 Lv5 M<7",
  },
  Act {
    title: "Two of a Kind",
    tip: "Hoops of one size share a wire, and can never meet or pass. She won't make a sway that would crash them.",
    hoops: "S<7 Lv9 L^4 S>6",
  },
  Act {
    title: "In Step",
    tip: "Hoops that have the same size and lean always move together, so think of them as one.",
    hoops: "S<6 S<5 L>6 Mv7 Mv6",
  },
  Act {
    title: "Half a Dozen",
    tip: "A medium hoop only flips back and forth, so two of the four sways will never move it.",
    hoops: "L^7 Sv8 M>9 S>4 L<5 Mv6",
  },
  Act {
    title: "Lucky Seven",
    tip: "To keep a large hoop climbing, follow it clockwise. To keep a small one climbing, go round the other way.",
    hoops: "Lv8 M<9 Sv10 S^3 S^2 L>5 Mv4",
  },
  Act {
    title: "The Long Climb",
    tip: "Find the hoop that has furthest to go, and let it choose most of your sways.",
    hoops: "Sv7 Sv6 Sv5 L^10 M>8 M>7 L^7 M<1",
  },
  Act {
    title: "Cloud Nine",
    tip: "The sway that undoes the most tangles now isn't always the one that you need.",
    hoops: "L>8 L>7 S<10 L>5 S<8 M<9 M<8 Sv4 M<6",
  },
  Act {
    title: "Worse Before Better",
    tip: "Sometimes the only way out of a knot is further in.",
    hoops: "M>8 L^10 M>6 L<8 Sv11 Sv10 M>2 L>4 Sv7 Sv6",
  },
  Act {
    title: "The Full Dozen",
    tip: "Twelve hoops need all the room there is. None may slip past her ankles or her fingertips.",
    hoops: "L<13 M^9 Lv10 M^7 Lv8 Sv11 Sv10 Sv9 L>3 M^1 M^0 Sv5",
  },
  Act {
    title: "Without a Net",
    tip: "Every four sways, each hoop leans the way it began.",
    hoops: "L<11 S^5 S^4 L<8 S^2 S^1 Mv7 Mv6 Mv5 Lv5 M>0 L>2",
  },
  Act {
    title: "The Grand Finale",
    tip: "The band has stopped, and the whole tent is holding its breath.",
    hoops: "S<6 L>11 Mv12 S<3 S<2 S<1 M<8 M<7 Lv6 M^1 Lv4 Lv3",
  },
]

// She performs this to welcome a visitor. It isn't one of the acts, so it gives none of them away.
pub fn opening_number() -> Routine {
  start = pose_of("M>10 M>9 S>10 M>7 S^8 S^7 L>12 L>11 L>10 L^1 S^2 M<5")
  sways = [Direction.back, :back, :right, :front, :back, :back, :right, :left]
  routine = Routine.along(start, sways)
  if routine.sways.size < sways.size { panic("the opening number breaks the rules") }
  routine
}

pub fn title_of(number: ActNumber) -> Text { acts[number - 1].title }

pub fn Puzzle.new(billing: Billing) -> Puzzle {
  claim result.billing == billing

  match billing {
    :act(number) => with_par(billing, acts[number - 1].title, acts[number - 1].tip)
    :encore(_) => {
      tip = "Each encore is a new tangle. Send a friend this page's address, and they'll get the same one."
      with_par(billing, "By Popular Demand", tip)
    }
  }
}

// Addresses are shared and stars are saved by billing, so what this returns must never change.
fn start_of(billing: Billing) -> Pose {
  match billing {
    :act(number) => pose_of(acts[number - 1].hoops)
    :encore(number) => scramble.tangled_dozen(number)
  }
}

fn with_par(billing: Billing, title: Str, tip: Str) -> Puzzle {
  start = start_of(billing)
  solution = solver.shortest(start, longest_par) else panic("a puzzle has no solution")
  Puzzle { billing, title, tip, start, par: solution.size }
}

pub fn Billing.label(self) -> Text {
  match self {
    :act(number) => "Act {number}"
    :encore(number) => "Encore {number}"
  }
}

// A puzzle's stars, plan and best are all saved under this, so it mustn't change.
pub fn Billing.saved_name(self) -> Text {
  match self {
    :act(number) => "act-{number}"
    :encore(number) => "encore-{number}"
  }
}

pub fn Billing.next(self) -> Billing {
  match self {
    :act(number) if number < act_count => :act(number + 1)
    :act(_) => :encore(1)
    :encore(number) => :encore(number +% 1)
  }
}
