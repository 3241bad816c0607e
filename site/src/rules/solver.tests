import ./notation { pose_of }

test "a rainbow needs no sways" { expect shortest(pose_of("S<9 L<3"), 4) == some([]) }

test "two hoops trade places in one sway" {
  expect shortest(pose_of("S<5 L>6"), 4) == some([:left])
}

test "a solution is found at the limit, and not past it" {
  expect shortest(pose_of("S>6 Lv5 M<7"), 2) == some([:right, :left])
  expect shortest(pose_of("S>6 Lv5 M<7"), 1) is none
}

test "hoops of one size that start the wrong way up can't be sorted" {
  expect shortest(pose_of("M<5 M>8"), 5) is none
}
