import ./notation { pose_of }

test "taking back a sway restores each hoop's height and lean" {
  var routine = Routine(pose_of("S<5 M>8"))
  expect routine.sway(:left) and routine.sway(:front)
  expect routine.pose() == pose_of("S>7 M>7")
  routine.rewind(1)
  expect routine.pose() == pose_of("Sv6 M<7") and routine.sways == [:left]
}

test "a sway that's refused isn't a move, so no hoop turns" {
  var routine = Routine(pose_of("M<5 M^6"))
  expect not routine.sway(:left)
  expect routine == Routine(pose_of("M<5 M^6"))
}
