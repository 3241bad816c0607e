# A Waist Full of Hoops

This is a circus puzzle that you play in a browser. One sway moves every hula hoop at once. You find
the few sways that sort the hoops into a rainbow, and then watch the performer do your routine at full
speed, to its own tune. Twelve acts grow from two hoops to a dozen, and numbered encores follow them.

It's written in Stet, whose pages are experimental, and it has only been tried in Chromium.

## Solve a puzzle

Start the page from this folder:

    stet run --watch

1. Open http://127.0.0.1:8080/?act=2. Red 1 belongs on top, but violet 3 is above it. Tangles counts
   the pairs of hoops that are out of order, and it's 2.
2. Press the right arrow key. Red leans right, so it climbs, and violet leans left, so it sinks. Then
   every hoop turns. Tangles is now 1.
3. Press the left arrow key. The page says "A rainbow in 2 sways! It can't be done in fewer." You earn
   three stars, and the show begins.

You can also sway with the four buttons, or by dragging on the stage. The chart shows each hoop as a
bead with an arrow for its lean, and pointing at a sway shows what it would do.

The row of sways is your plan, and its marker is how far you've got. Z undoes a sway, Y redoes it, X
cuts the sways ahead, D removes the next one that you pick, R restarts and H gives a hint. The browser
keeps your plan and your best solution, and you can send any solution to a friend as a link.

## Rules that must always hold

- Hoops of one size never pass each other or share a height, and no hoop leaves the performer.
- However a plan was edited, saved or sent, the hoops are only ever where its made sways lead from
  that puzzle's start, with none refused and none after a rainbow.
- A removal takes out only the picked sway and keeps the others in order. Nothing is removed unless
  the page was waiting for a sway to remove.
- A puzzle's best always solves it and never gets longer, and playing again never costs a star.
- Opening a puzzle saves nothing, and watching a link or your best never changes your stars, plans or
  bests.
- A tab changes the saved sways only when its player has changed that tab's sways.
- A touch with more than one finger never makes a sway.
- An encore's number always means the same puzzle, since it's shared and has stars saved under it.

## The other rules

### Hoops and stars

- A hoop is at one of 15 heights, and leans back, right, front or left. A sway lifts the hoops that
  lean into it by one, and drops those that lean away by one. Then a large hoop turns one quarter
  clockwise, a medium one two, and a small one three. Hoops of different sizes may meet and pass.
- A sway that would crash or lose a hoop is refused whole, so nothing turns and it doesn't count. The
  page gives the first reason, and the chart marks every hoop that's at risk.
- In a rainbow, each hoop is strictly higher than the next, from red down to violet. Gaps are fine.
  A rainbow counts the same whether you reach it by a sway, by moving the marker or by a removal.
- Par is the fewest sways that make a rainbow. It earns three stars, up to two more sways earn two,
  and any other solution earns one. Hints and Undo cost nothing, and no act is locked.
- After act 12 comes encore 1, and after encore 65535 comes encore 0.

### Editing a plan

- Sways up to the marker are made, and the rest are ahead. The score, hints, stars and show go by the
  made sways alone, so a rainbow that's only ahead earns nothing.
- Undo and Redo move the marker by one, and picking Start or a sway moves it there, even during your
  own show. They never bring back a sway that has left the plan.
- A new sway replaces the first sway ahead and keeps the later ones. Cut drops the sways ahead, and
  Restart and Try again empty the plan without asking.
- Each sway shows the tangles that it leaves, but the first that would be refused is marked instead.
  Trying to reach that one gives the reason, and leaves the marker where it was. Sways beyond it, or
  beyond the first rainbow, are dimmed, and the marker can't go to them.
- Remove waits for you to pick any one sway, even a marked or dimmed one, and even during your own
  show. An empty plan has nothing to wait for. A double click removes the sway and does nothing more.
- Removing a sway that's ahead leaves the hoops alone, and your show goes on. Removing a made one moves
  them at once, and the marker stays after the other made sways as far as it can. It stops at a rainbow
  that now comes sooner, or before a sway that's now refused, and then the page says why. The later
  sways stay in the plan, ahead.
- Remove again, or Escape, stops the waiting and changes nothing else. Swaying, picking Start, Undo,
  Redo, Cut, Restart, Try again, Hint and leaving the puzzle stop it too, and then do as they always
  do, even if that's nothing.

### What the browser keeps

- It keeps your most stars, plan, marker and best for each puzzle, and whether the sound is on.
- A puzzle's best is its shortest solution, and the earlier on a tie. Stars from before bests were
  kept have none until the puzzle is solved again.
- However you come back to a puzzle, it opens with the plan that was last kept, and isn't waiting to
  remove a sway. If its marker was left at a rainbow, the show begins again.
- Back and Forward reopen a puzzle, even between two of its own addresses, such as `?act=3` and
  `?act=3#top`. Switching between tabs doesn't, and nor does picking it in Acts while you're there.
- A plan or a best that's damaged is ignored, and costs nothing else.
- Tabs on different puzzles keep each other's plans. Of two on one puzzle, each goes on with its own
  plan until it opens the puzzle again, and the one whose sways were changed last is kept.
- A step that leaves the sways as they were, such as Undo, a sway that repeats the one ahead, or the R
  key with nothing to restart, saves its marker only if the saved sways are the same as its own. The
  marker still moves in that tab, and a rainbow there still earns its stars and best.
- If a plan or a best can't be saved, the page says so. The best is saved when its rainbow is next
  reached. The plan lasts until a reload, and is saved at its next change. But a marker that failed to
  save, with no new sways, gives way to any other sways that are saved meanwhile.

### Shows and addresses

- A show's link is its puzzle's address, with `&show=` and a capital B, R, F or L for each made sway.
  "Watch my best" is such a link. A visitor only watches.
- If the letters are missing or unknown, a sway is refused, or the first rainbow isn't at the last
  sway, the page says that the show can't be performed, and opens the puzzle as usual.
- An address with an act, an encore or a show, but no real puzzle, says so on the welcome. If it has
  both an act's number and an encore's, the act's decides.
- In the show, the hoops also spin in place before the first sway and after the last. If your device
  asks for less motion, they don't, and there's no confetti.
- The band is silent until you've pressed something, so a link's show may begin without its tune.

### Touch and small screens

- A drag sways once it's 24 pixels long, in the direction that it mostly goes.
- A second finger anywhere on the page calls a drag off and takes its preview away. No finger sways
  until all have lifted and a new drag begins, but keys, a mouse and a pen still do. A pinch on the
  stage zooms the page.
- In a short window, the page scrolls to the stage whenever an act or a show begins, also after Back,
  Forward or a reload.

## Limits

- One damaged entry makes all the saved stars count as none. The next save moves the old text to the
  key "progress.unread".
- If a save of stars fails, and another tab then saves some, this tab saves no more stars until it's
  reloaded, which loses its new ones. It says so at each failure.
- The page saves under "progress" and "sound", and under keys such as "plan/act-1" and "best/act-1".
  Another page on the same site mustn't use those.
- A browser has no lock on its storage. If two tabs solve one puzzle within a few milliseconds of each
  other, the longer solution may be the one that's kept. If they solve different puzzles within a few
  milliseconds, one puzzle's stars may be lost.

## What's proved

These hold for any hoops and any sways.

- **Hoops.** Every move lifts, drops and turns each hoop as the rules say. Two of one size never meet
  or pass, and none leaves the performer. A sway is refused exactly when a hoop would crash, drop or
  fly off, and it then changes nothing. A refusal names hoops that really are at risk, and a preview
  marks just those that are, and whether the others would climb or sink.
- **Rainbows.** Hoops count as a rainbow, and have no tangles, exactly when each is higher than the
  next. They count as a dead end exactly when every sway would be refused.
- **Par and stars.** Any puzzle that loads can be solved in its par, and not in fewer sways. A try earns
  the stars that the rules give, and only if it leads from that puzzle's start to a rainbow. Adding
  them keeps the better of the old and the new, and changes no other puzzle's.
- **Hints.** There's one for every position but a rainbow. If you can still make par, or are within
  three sways of a rainbow, it gives the first sway of a shortest way there, and that way's length.
  Otherwise it sends you back far enough to make par, and no further.
- **Plans.** No edit or saved text can put the hoops anywhere but where the made sways lead. A new
  sway, Cut, a move of the marker and a removal each change the plan and the marker as the rules say,
  and Remove takes a sway out only while the page is waiting. Each sway is rightly given its tangles,
  marked or dimmed. A plan that's written out reads back with the same sways and marker.
- **Links and bests.** Their letters are accepted exactly when they're all known, none is refused, and
  the first rainbow is at the last. The show is then those sways, from that puzzle's start. A new best
  is saved only if it solves its puzzle, and is shorter than any best that the page has just read.
- **Watching.** Opening a puzzle saves nothing, and no stars, plan or best is saved while the page is
  just showing something to watch.

The compiler also checks that only the code that saves stars, plans, bests and the sound writes to
storage. The proofs about waiting and watching rest on Stet's experimental model of a page. Stars that
are already in the browser are believed, even if someone wrote them there by hand.

## What's only tested

- **The proofs stop at what the rules work out.** Tests check what the page draws and says about that,
  and which rule each button, key, drag and address leads to. So it's only tested that the removed sway
  is the one you picked, what starts and stops the waiting, and that a link, Watch my best and the
  opening number count as something to watch. Some tests read the canvas back from its pixels.
- **Nothing proves that saved work is kept.** Tests check that the page saves the right text at the
  right moments, under each puzzle's own keys, and what happens with damage, full storage and other
  tabs. In one test, two tabs take 180 random steps, and what's saved is checked after each.
- **Nothing proves which hoops a puzzle starts with,** or that dealing them always finishes. Tests
  solve all twelve acts in their pars, and pin about 400 of the 65,536 encores. They also check the 15
  heights, the number of tangles when it isn't zero, and which puzzle is offered next.
- **The animation and the band are only tested.** The picture ends where the rules say however quickly
  you go, and the show makes each sway on its beat, or holds still if you want less motion. Tests check
  when the band plays and the tune of one short show, but nobody has listened to it.
- **Touch and small screens are only tested,** with 45 random touches of up to four fingers, and on no
  real phone. No test uses a pen.
- **Some rules need a real browser,** so test/chromium.py tries them on the built site. They include
  Back and Forward, a pinch, a link that can't be copied, a canvas that the browser restores, the band
  waiting for a press, and a routine of 8,001 sways.

The rest of the scenery has only been looked at.

## The code

    stet prove                                  # proves the claims
    stet test --scripts                         # runs the tests, which need Chromium and Python
    stet run --release slow/every_encore.stet   # checks every encore, after a change to rules/
    stet release                                # writes the site to site/dist

In site/src, rules/ has the puzzle and most of the claims, and knows nothing about the page. game.stet
has the state of play, and every step goes through its `play`. keeping.stet saves plans and bests, and
curtain.stet says when a puzzle or a show has begun. motion.stet has the animation's state, and
reel.stet, show.stet and scene.stet work out each frame as plain data, which picture/ paints. Most of
the other files are views, starting from app.stet. Each .tests file has one subject, and the helpers
that they share are in playing.tests and looking.tests.

The page has the browser's Navigation port only for a workaround. After Back or a reload, Stet keeps
scrolling to where the page was left, which can hide the stage, until it hears a wheel event. So
scroll_restoring.stet sends a false one, and sending any event counts as Navigation. A claim can't name
that port, so a line in package.stet keeps it to that file.

The page uses Stet's look, icons, dialog, shortcuts, toasts and tooltips. It leaves out these:

- extra/undo, since the plan is already its own history, and keeps its later sways after an edit.
- extra/gestures, which pans and zooms, where a drag here only picks one of four directions, and a
  pinch is left to the browser.
- widgets/list_keys, since the arrow keys sway. Tab goes along the row.
- storage's slots and records, for plans and bests. One slot could lose every puzzle's at once, a
  slot's key can't follow the puzzle, and records arrive only after the page has opened.
