# A Waist Full of Hoops

A circus puzzle on a canvas. One sway moves every hula hoop at once. Find the few sways that sort
them into a rainbow, and then watch the performer do your routine at full speed, to its own tune.

Twelve acts grow from two hoops to a dozen. After them come numbered encores, each of which has an
address that you can send to a friend.

Sway with the four buttons, with the arrow keys, or by dragging on the stage. Z undoes a sway, Y
redoes it, X cuts the sways ahead, D removes the next one that you pick, R restarts and H gives a hint.
The chart shows each hoop as a bead, with its place in the rainbow and an arrow for its lean. Point at
a sway to see what it would do.

The row of sways is a plan, which you can go back into and change. The browser keeps it, along with
your best solution, and you can send any solution as a link.

It's written in Stet, whose pages are experimental, and it has only been tried in Chromium.

    stet run --watch      # serves the page
    stet prove            # proves the claims
    stet test --scripts   # runs the tests, which need Chromium and Python
    stet release          # writes the site to site/dist

## Rules that must always hold

- Hoops of one size never pass each other or share a height, and no hoop leaves the performer.
- However a plan was edited, saved or sent, the hoops are only ever where its made sways lead from
  that puzzle's start, with none refused and none after a rainbow.
- A removal takes out only the picked sway and keeps the others in order. Nothing is removed unless
  the page was waiting for a sway to remove.
- A puzzle's best always solves it and never gets longer, and playing again never costs a star.
- Opening a puzzle saves nothing, and watching a link or your best never changes your stars, plans or
  bests.
- A tab changes the saved sways only when its player has changed that tab's sways.
- A touch with more than one finger never makes a sway.
- An encore's number always means the same puzzle, since it's shared and has stars saved under it.

## The other rules

### Hoops and stars

- A hoop is at one of 15 heights, and leans back, right, front or left. A sway lifts the hoops that
  lean into it by one, and drops those that lean away by one. Then a large hoop turns one quarter
  clockwise, a medium one two, and a small one three. Hoops of different sizes may meet and pass.
- A sway that would crash or lose a hoop is refused whole, so nothing turns and it doesn't count. The
  page gives the first reason, and the chart marks every hoop that's at risk.
- In a rainbow, each hoop is strictly higher than the next, from red down to violet. Gaps are fine.
  A rainbow counts the same whether you reach it by a sway, by moving the marker or by a removal.
- Par is the fewest sways that make a rainbow. It earns three stars, up to two more sways earn two,
  and any other solution earns one. Hints and Undo cost nothing, and no act is locked.
- After act 12 comes encore 1, and after encore 65535 comes encore 0.

### Editing a plan

- Sways up to the marker are made, and the rest are ahead. The score, hints, stars and show go by the
  made sways alone, so a rainbow that's only ahead earns nothing.
- Undo and Redo move the marker by one, and picking Start or a sway moves it there, even during your
  own show. They never bring back a sway that has left the plan.
- A new sway replaces the first sway ahead and keeps the later ones. Cut drops the sways ahead, and
  Restart and Try again empty the plan without asking.
- Each sway shows the tangles that it leaves, but the first that would be refused is marked instead.
  Trying to reach that one gives the reason, and leaves the marker where it was. Sways beyond it, or
  beyond the first rainbow, are dimmed, and the marker can't go to them.
- Remove waits for you to pick any one sway, even a marked or dimmed one, and even during your own
  show. An empty plan has nothing to wait for. A double click removes the sway and does nothing more.
- Removing a sway that's ahead leaves the hoops alone, and your show goes on. Removing a made one moves
  them at once, and the marker stays after the other made sways as far as it can. It stops at a rainbow
  that now comes sooner, or before a sway that's now refused, and then the page says why. The later
  sways stay in the plan, ahead.
- Remove again, or Escape, stops the waiting and changes nothing else. Swaying, picking Start, Undo,
  Redo, Cut, Restart, Try again, Hint and leaving the puzzle stop it too, and then do as they always
  do, even if that's nothing.

### What the browser keeps

- It keeps your most stars, plan, marker and best for each puzzle, and whether the sound is on.
- A puzzle's best is its shortest solution, and the earlier on a tie. Stars from before bests were
  kept have none until the puzzle is solved again.
- However you come back to a puzzle, it opens with the plan that was last kept, and isn't waiting to
  remove a sway. If its marker was left at a rainbow, the show begins again.
- Back and Forward reopen a puzzle, even between two of its own addresses, such as `?act=3` and
  `?act=3#top`. Switching between tabs doesn't, and nor does picking it in Acts while you're there.
- A plan or a best that's damaged is ignored, and costs nothing else.
- Tabs on different puzzles keep each other's plans. Of two on one puzzle, each goes on with its own
  plan until it opens the puzzle again, and the one whose sways were changed last is kept.
- A step that leaves the sways as they were, such as Undo, a sway that repeats the one ahead, or the R
  key with nothing to restart, saves its marker only if the saved sways are the same as its own. The
  marker still moves in that tab, and a rainbow there still earns its stars and best.
- If a plan or a best can't be saved, the page says so. The best is saved when its rainbow is next
  reached. The plan lasts until a reload, and is saved at its next change. But a marker that failed to
  save, with no new sways, gives way to any other sways that are saved meanwhile.

### Shows and addresses

- A show's link is its puzzle's address, with `&show=` and a capital B, R, F or L for each made sway.
  "Watch my best" is such a link. A visitor only watches.
- If the letters are missing or unknown, a sway is refused, or the first rainbow isn't at the last
  sway, the page says that the show can't be performed, and opens the puzzle as usual.
- An address with an act, an encore or a show, but no real puzzle, says so on the welcome. If it has
  both an act's number and an encore's, the act's decides.
- In the show, the hoops also spin in place before the first sway and after the last. If your device
  asks for less motion, they don't, and there's no confetti.
- The band is silent until you've pressed something, so a link's show may begin without its tune.

### Touch and small screens

- A drag sways once it's 24 pixels long, in the direction that it mostly goes.
- A second finger anywhere on the page calls a drag off and takes its preview away. No finger sways
  until all have lifted and a new drag begins, but keys, a mouse and a pen still do. A pinch on the
  stage zooms the page.
- In a short window, the page scrolls to the stage whenever an act or a show begins, also after Back,
  Forward or a reload.

## Limits

- One damaged entry makes all the saved stars count as none. The next save moves the old text to the
  key "progress.unread".
- If a save of stars fails, and another tab then saves some, this tab saves no more stars until it's
  reloaded, which loses its new ones. It says so at each failure.
- The page saves under "progress" and "sound", and under keys such as "plan/act-1" and "best/act-1".
  Another page on the same site mustn't use those.
- A browser has no lock on its storage. If two tabs solve one puzzle within a few milliseconds of each
  other, the longer solution may be the one that's kept. If they solve different puzzles within a few
  milliseconds, one puzzle's stars may be lost.

## What's proved

These hold for any hoops and any sways. The claims are in site/src/rules, and in scene.stet,
keeping.stet, game.stet and app.stet beside it.

### Hoops and sways

- On each move, every hoop climbs or sinks by just its lean and the sway, keeps its size, and turns
  clockwise by one, two or three quarters, as its size says.
- Two hoops of one size never share a height, and never change order, however long the routine is.
  No hoop leaves the performer.
- A sway is refused exactly when a hoop would crash, drop or fly off, and it then changes nothing.
  The hoops that a refusal names really are at risk.
- A sway's preview marks just the hoops that are at risk, and marks the others by whether they would
  climb or sink.
- A position counts as a dead end exactly when every sway would be refused.
- Hoops count as a rainbow exactly when each is higher than the next. A rainbow has no tangles, and any
  other position has some. How many is only tested.

### Par, hints and stars

- Any puzzle that loads can be solved in its par, and not in fewer sways.
- There's a hint for every position but a rainbow. If you can still make par, or are within three
  sways of a rainbow, it gives the first sway of a shortest way there, and that way's length.
  Otherwise it sends you back far enough to make par, and no further.
- A try earns stars only if its sways lead from that puzzle's own start to a rainbow: three for par,
  two for one or two sways more, and one for anything longer.
- Adding a try's stars keeps the better of the old and the new, and changes no other puzzle's.

### Plans

- However a plan was edited or read back, its hoops are where its made sways lead from the puzzle's
  start, with none refused and none after a rainbow.
- A new sway replaces the first one ahead and keeps the rest. Cut drops just the sways ahead.
- The marker can move to any sway that can be reached, and to no other. That leaves the plan alone.
- A removal takes out just one sway, and keeps the others in their order. Removing one that's ahead
  leaves the made sways and the hoops alone. After removing a made one, the other made sways stay made
  for as far as they can be, and none that was ahead is made.
- Remove takes a sway out only while the page is waiting for one. That it's the sway you picked, and
  what starts and stops the waiting, are only tested.
- Each sway of a plan is given the tangles that it leaves, or the reason that it would be refused, or
  is out of reach because it's beyond a refused sway or a rainbow.
- A plan that's written out as text reads back as the same plan and marker.

### Links, bests and watching

- A link's letters, or a saved best's, are accepted exactly when they're all known, none is refused,
  and the first rainbow is at the last. The show is then those sways, from that puzzle's start.
- A new best is saved only if it solves its puzzle, and is shorter than any best that the page has just
  read from the browser.
- Opening a puzzle saves nothing, and no stars, plan or best is saved while the page is just showing
  something to watch. That a link, Watch my best and the opening number are treated that way is only tested.

### Where the proofs stop

- They cover what the rules work out. What the page draws or says about that, and which rule a button
  calls, are only tested.
- They don't promise that saved work is kept. That the page saves at the right moments, gives each
  puzzle's plan and best a key of its own, and stores the right stars and plan there, is only tested.
  The compiler does check that only the code that saves stars, plans, bests and the sound writes to storage.
- Stars that are already in the browser are believed, even if someone wrote them there by hand.
- The proofs about waiting to remove, and about watching, rest on Stet's experimental model of a page.
- They don't say which hoops a puzzle starts with, or that dealing them always finishes.

## What's only tested

- That there are 15 heights, and that all twelve acts load, with their known solutions and pars.
- That an encore keeps its hoops. About 400 of the 65,536 are pinned, and two of those are also read
  back from the canvas at their addresses. `stet run --release slow/every_encore.stet` takes a few
  minutes to check that all of them load and are unchanged, so run it after a change to rules/.
- The number of tangles, when it isn't zero, and which puzzle is offered next.
- That a damaged plan is ignored, that damage and other tabs cost nothing else, and what happens when
  storage is full.
- When a tab may replace the saved plan. Two tabs take 180 drawn steps, and what's saved is checked
  after each.
- That only one finger sways, for 45 drawn touches of up to four fingers.
- That Back and Forward open the puzzle afresh, that they and a reload bring the stage into view, and
  that a pinch zooms. test/chromium.py tries these on the built site, since a page test's browser never
  wakes a page that it has kept.
- That a watcher's keys and drags change nothing on the screen, and the link that's copied.
- That the animation ends where the rules say, however quickly the player goes.
- That the show makes each sway on its beat, for generated routines, and holds still for someone who
  wants less motion. One show is followed pose by pose in the canvas's pixels.
- The page itself: the buttons and their arrows, keys, dragging, addresses, the wording of hints and
  refusals, the text that's saved, and fitting small screens. Tests read the chart, three of the
  hoops, her hips, the confetti and the final rainbow back from the canvas's pixels.
- That a canvas is painted again when the browser restores it, that only the main mouse button drags a
  sway, that a link is shown if it can't be copied, that the band waits for a press, that a double
  click on a sway can't land on Restart, and a routine of 8,001 sways. test/chromium.py tries these on
  the built site.
- When the band plays, and the tune of one short show. Nobody has listened to it.

The rest of the scenery has only been looked at.

## The code

In site/src, rules/ has the puzzle, and knows nothing about the page. game.stet has the state of
play, and motion.stet has the animation's. keeping.stet saves plans and bests. reel.stet, show.stet
and scene.stet work out each frame as plain data, which picture/ paints. Most of the other files are
views, starting from app.stet.

It uses Stet's look, icons, dialog, shortcuts, toasts and tooltips. It leaves out these:

- extra/undo, since the plan is already its own history, and keeps its later sways after an edit.
- extra/gestures, which pans and zooms, where a drag here only picks one of four directions, and a
  pinch is left to the browser.
- widgets/list_keys, since the arrow keys sway. Tab goes along the row.
- storage's slots and records, for plans and bests. One slot could lose every puzzle's at once, a
  slot's key can't follow the puzzle, and records arrive only after the page has opened.
