import ./hoop { HoopSize }
import ./notation { pose_of }

test "a sway lifts the hoops that lean into it, drops those that lean away, and turns them all" {
  expect pose_of("S<5 M>8 L^2").after(:left) == pose_of("Sv6 M<7 L>2")
  expect pose_of("S<5 M>8 L^2").after(:front) == pose_of("Sv5 M<8 L>1")
}

test "a small hoop passes through a large one, or rests inside it" {
  expect pose_of("S<5 L>6").after(:left) == pose_of("Sv6 Lv5")
  expect pose_of("S<5 L^6").after(:left) == pose_of("Sv6 L>6")
}

test "hoops of one size can't meet or trade places" {
  for text in ["M<5 M^6", "M<5 M>7", "M<5 M>6"] {
    expect pose_of(text).mishap(:left) == some(:clash(1, 0))
    expect pose_of(text).after(:left) is none
  }
}

test "neighbors of one size can climb together" {
  expect pose_of("M<5 M<6").after(:left) == pose_of("M>6 M>7")
}

test "no hoop leaves the performer" {
  expect pose_of("S^7 L<0").mishap(:right) == some(:drops(1))
  expect pose_of("S^14 L<3").mishap(:back) == some(:flies_off(0))
  expect pose_of("S^13 Lv1").after(:back) == pose_of("S<14 L<0")
}

test "two hoops of one size can't start at one height" {
  twin = Hoop { size: :small, lean: :left, height: 3 }
  expect Pose.from_hoops([twin, Hoop { ..twin, lean: :back }]) is none
}

test "a rainbow may have gaps, but no ties" {
  expect pose_of("S<9 M<4 L<3").is_rainbow()
  expect not pose_of("S<9 M<4 L<4").is_rainbow()
  expect not pose_of("S<3 M<4 L<9").is_rainbow()
}

test "a tangle is a pair that's level or the wrong way up" {
  expect pose_of("S<9 M<4 L<4").tangles() == 1
  expect pose_of("S<3 M<4 L<9").tangles() == 3
}

test "only a rainbow has no tangles" {
  pose = pose_of("S<{each(0..4)} M<{each(0..4)} L<{each(0..4)}")
  expect pose.is_rainbow() == (pose.tangles() == 0)
}

test "every pair that's out of order is one tangle" (heights: List<u8>) {
  var hoops = List<Hoop>()
  for i, height in heights {
    hoop = Hoop { size: HoopSize.all[i % 3], lean: :left, height: height % 15 }
    if not hoops.has(hoop) { hoops.push(hoop) }
  }

  var pairs = 0
  for upper in 0..hoops.size {
    for lower in upper + 1..hoops.size {
      if not (hoops[upper].height > hoops[lower].height) { pairs += 1 }
    }
  }

  expect Pose.from_hoops(hoops)?.tangles() == pairs
}
