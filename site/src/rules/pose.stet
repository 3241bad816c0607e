// All of the hoops at one moment, and what a sway does to them.
//
// A hoop's climb depends only on its lean and the sway, so nothing may block it or push it. Yet
// hoops of one size may never meet. Both hold because a sway that would end badly isn't made at
// all.
import ./hoop { Direction, Hoop, lift, responds, top_height }

// The hoops are listed in the rainbow's order, so a hoop's place in the list is also its color.
pub type Pose { pub readonly hoops: List<Hoop> }
  claim is_wearable(@hoops)

// Why a sway can't be made. The numbers are places in the list of hoops.
pub type Mishap = clash(upper: Int, lower: Int) | drops(Int) | flies_off(Int)

// Every hoop is on the performer, and no two of one size share a height.
fn is_wearable(hoops: [Hoop]) -> Bool {
  claim result == (every i, a in hoops {
    0 <= a.height <= top_height
      and every j, b in hoops { i == j or a.size != b.size or a.height != b.height }
  })

  for i, a in hoops {
    if not (0 <= a.height <= top_height) { return false }
    for j, b in hoops {
      if i != j and a.size == b.size and a.height == b.height { return false }
    }
  }

  true
}

pub fn Pose.from_hoops(take hoops: List<Hoop>) -> Pose? {
  if not is_wearable(hoops) { return none }
  Pose { hoops }
}

fn landing(hoop: Hoop, sway: Direction) -> Int { hoop.height + lift(hoop.lean, sway) }

// Returns the first thing that would go wrong with this sway, if anything would.
pub fn Pose.mishap(self, sway: Direction) -> Mishap? {
  claim (result is none) == is_safe(self, sway)
  claim if result is some(mishap) { would_happen(self, sway, mishap) }

  for place in 0..@hoops.size {
    if @mishap_of(place, sway) is some(mishap) { return mishap }
  }

  none
}

// Returns what would go wrong for one hoop, if anything would.
pub fn Pose.mishap_of(self, place: Size, sway: Direction) -> Mishap? {
  require place < @hoops.size
  claim (result is none) == spares(self, sway, place)
  claim if result is some(mishap) { would_happen(self, sway, mishap) }

  hoop = @hoops[place]
  if landing(hoop, sway) < 0 { return :drops(place) }
  if landing(hoop, sway) > top_height { return :flies_off(place) }
  for i, other in @hoops {
    if would_crash(hoop, other, sway) { return :clash(place, i) }
    if would_crash(other, hoop, sway) { return :clash(i, place) }
  }

  none
}

fn would_crash(upper: Hoop, lower: Hoop, sway: Direction) -> Bool {
  is_above = upper.size == lower.size and upper.height > lower.height
  is_above and landing(upper, sway) <= landing(lower, sway)
}

// The hoops that a mishap names are the ones that the sway would do it to.
spec fn would_happen(pose: Pose, sway: Direction, mishap: Mishap) -> Bool {
  match mishap {
    :drops(place) => pose.hoops.get(place) is some(hoop) and hoop.after(sway).height < 0
    :flies_off(place) =>
      pose.hoops.get(place) is some(hoop) and hoop.after(sway).height > top_height
    :clash(upper, lower) => {
      a = pose.hoops.get(upper) else return false
      b = pose.hoops.get(lower) else return false
      a.size == b.size and a.height > b.height and a.after(sway).height <= b.after(sway).height
    }
  }
}

// The sway would leave this hoop on the performer, and on its own side of each that's its size.
pub spec fn spares(pose: Pose, sway: Direction, place: Int) -> Bool {
  hoop = pose.hoops.get(place) else return false
  height = hoop.after(sway).height
  0 <= height <= top_height and every other in pose.hoops {
    if other.size == hoop.size {
      (if hoop.height > other.height { height > other.after(sway).height })
        and (if hoop.height < other.height { height < other.after(sway).height })
    }
  }
}

// How many of the four sways can be made.
pub fn Pose.choices(self) -> Int {
  claim (result == 0) == (every sway: Direction { not is_safe(self, sway) })

  Direction.all.count(sway => @mishap(sway) is none)
}

// A sway is safe if it keeps every hoop on the performer, and above those of its size that it's
// above now.
pub spec fn is_safe(pose: Pose, sway: Direction) -> Bool {
  every a in pose.hoops {
    0 <= a.after(sway).height <= top_height and every b in pose.hoops {
      if a.size == b.size and a.height > b.height { a.after(sway).height > b.after(sway).height }
    }
  }
}

// Returns none if the sway can't be made.
pub fn Pose.after(self, sway: Direction) -> Pose? {
  claim (result is not none) == is_safe(self, sway)
  claim if result is some(next) { follows(self, sway, next) }

  if @mishap(sway) is not none { return none }
  Pose { hoops: @hoops.map(hoop => hoop.after(sway)) }
}

// Every hoop responds to the sway, and none passes another of its size.
pub spec fn follows(before: Pose, sway: Direction, after: Pose) -> Bool {
  after.hoops.size == before.hoops.size and every i, a in before.hoops {
    responds(a, sway, after.hoops[i]) and every j, b in before.hoops {
      if a.size == b.size and a.height > b.height { after.hoops[i].height > after.hoops[j].height }
    }
  }
}

// In a rainbow, each hoop is higher than all that come after it. There may be gaps between them.
pub fn Pose.is_rainbow(self) -> Bool {
  claim result == (every i in 1..@hoops.size { @hoops[i - 1].height > @hoops[i].height })

  for i in 1..@hoops.size {
    if @hoops[i - 1].height <= @hoops[i].height { return false }
  }

  true
}

// Counts the pairs of hoops that are level with each other, or the wrong way up.
pub fn Pose.tangles(self) -> Int {
  claim (result == 0) == @is_rainbow()

  var total = 0
  for i, hoop in @hoops {
    total += @hoops[..i].count(earlier => earlier.height <= hoop.height)
  }

  total
}
