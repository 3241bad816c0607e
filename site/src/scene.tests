import ./rules/notation { pose_of }

fn cues(notation: Str, sway: Direction) -> List<Cue?> {
  pose = pose_of(notation)
  var shown = Scene(Routine(pose), 0.0, 0.0)
  shown.preview(pose, sway)
  shown.rings.map(ring => ring.cue)
}

test "a preview marks as at risk just the hoops that would crash, drop or fly off" {
  expect cues("L^3 M<5 S>2 M>7", :left) == [none, :is_at_risk, :sinks, :is_at_risk]
  expect cues("S<7 L>0 M^3", :left) == [:climbs, :is_at_risk, none]
  expect cues("S>7 M^3 L<14", :left) == [:sinks, none, :is_at_risk]
}
