import ./rules/hoop { Direction }
import ./rules/notation { pose_of }
import ./scene

type Step = sway(Direction) | undo | pause(u8)

test "however quickly the player goes, the picture ends up as the rules say" (steps: List<Step>) {
  var routine = Routine(pose_of("S<7 Mv9 L^4 S>6"))
  var reel = Reel(routine)
  for step in steps {
    match step {
      :sway(direction) => _ = routine.sway(direction)
      :undo => routine.rewind(max(routine.sways.size - 1, 0))
      :pause(ms) => reel.advance(F64(ms) / 1000.0)
    }

    reel.follow(routine)

    // Even between moves, the two small hoops are drawn a whole height apart.
    rings = scene.rings_at(reel.routine, reel.beat)
    expect rings[0].height - rings[3].height > 0.999
  }

  reel.advance(1.0)
  expect reel.is_at_rest()
  for place, ring in scene.rings_at(reel.routine, reel.beat) {
    hoop = routine.pose().hoops[place]
    expect ring.height == F64(hoop.height) and ring.turn.floor_mod(4.0) == F64(Int(hoop.lean))
  }
}

test "halfway through a sway, her hips are right out, and the hoops have gone half as far" {
  var routine = Routine(pose_of("S<7 L>8"))
  expect routine.sway(:left)
  expect scene.rings_at(routine, 0.5).map(ring => (ring.height, ring.turn))
    == [(7.5, 4.5), (7.5, 1.5)]
  expect scene.hips_at(routine, 0.5).right.is_near(-1.0, 0.001)
}

test "a ribbon runs from where its hoop is, back to where it began" {
  var routine = Routine(pose_of("S<7 L>8"))
  expect routine.sway(:left)
  trail = scene.rings_at(routine, 1.0)[0].trail
  expect [trail[0], trail[10], trail[20], trail[79]] == [8.0, 7.5, 7.0, 7.0]
}
