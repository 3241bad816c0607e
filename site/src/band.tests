import test_tabs { wait }
import ./playing { open, sway }

data Listener { pitches: List<Int> = [] }

Listener is Speaker {
  fn sound(edit self, note: Note) { @pitches.push(note.pitch) }
}

test "a climbing hoop chimes over the bass" with test_tabs, Speaker = Listener {} {
  tab = open("/?act=1")
  sway(tab, "L")
  expect Speaker.pitches == [-12, 19]
}

test "the sound stays off after a reload, through a whole show"
    with test_tabs, Speaker = Listener {} {
  tab = open("/?act=1")
  tab.click("Sound")
  tab.reload()
  expect tab.attribute("Sound", "aria-pressed") == "false"
  sway(tab, "L")
  wait(5s)
  expect Speaker.pitches.is_empty()
}

test "the opening number is silent" with test_tabs, Speaker = Listener {} {
  _ = open("/")
  wait(4s)
  expect Speaker.pitches.is_empty()
}

test "a show ends with a fanfare, and then the band stops" with test_tabs, Speaker = Listener {} {
  tab = open("/?act=1")
  sway(tab, "L")
  wait(7s)
  expect Speaker.pitches.last() == 24 and Speaker.pitches.count(pitch => pitch == 24) == 1
}

test "the show plays the tune of the sways that were made" with test_tabs, Speaker = Listener {} {
  tab = open("/?act=2")
  sway(tab, "RL")

  // The first sway lifts a hoop to height 7, and the second lifts one to 6.
  expect Speaker.pitches == [-12, 16, -17, 14]
  wait(7s)

  // Each beat has a chord of three notes, and the four beats of the count-in come first.
  expect Speaker.pitches[20..30] == [0, 4, 7, -12, 16, 0, 4, 7, -17, 14]
}

test "a link's show plays the tune of its sways" with test_tabs, Speaker = Listener {} {
  _ = open("/?act=2&show=RL")
  wait(7s)
  expect Speaker.pitches[16..26] == [0, 4, 7, -12, 16, 0, 4, 7, -17, 14]
}
