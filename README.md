# A Waist Full of Hoops

A circus puzzle on a canvas. One sway moves every hula hoop at once. Find the few sways that sort
them into a rainbow, and then watch the performer do your routine at full speed, to its own tune.

Twelve acts grow from two hoops to a dozen. After them come numbered encores, each of which has an
address that you can send to a friend.

Sway with the four buttons, with the arrow keys, or by dragging on the stage. Z undoes a sway, R
restarts and H gives a hint. The chart shows each hoop as a bead, with its place in the rainbow and an
arrow for its lean. Point at a sway to see what it would do.

It's written in Stet, whose pages are experimental, and it has only been tried in Chromium.

    stet run --watch    # serves the page
    stet prove          # proves the claims
    stet test           # runs the tests, which need Chromium
    stet release        # writes the site to site/dist

## A question that the brief leaves open

Whether a hoop climbs depends only on its lean and the sway, yet hoops of one size may never meet.
So what happens when a sway would bring two together? If one blocked or pushed the other, its climb
would depend on its neighbors. Here, **that sway is refused,** and the page says which hoops would
crash. So is a sway that would take a hoop off the performer. A refused sway isn't a move: nothing
turns, and it doesn't count.

## The rules

- A hoop is at one of 15 heights, and leans back, right, front or left.
- A sway lifts the hoops that lean into it by one, drops those that lean away by one, and leaves the
  rest level.
- On every move, a large hoop turns one quarter clockwise, a medium one two, and a small one three.
- Hoops of one size never pass each other or share a height. Hoops of different sizes may do both.
- In a rainbow, each hoop is strictly higher than the next, from red down to violet. Gaps are fine.
- Par is the fewest sways that make a rainbow. It earns three stars, up to two more sways earn two,
  and any other solution earns one. Hints and Undo cost nothing, and no act is locked.
- An encore's number always means the same puzzle, since it's shared and has stars saved under it.
- The browser keeps your best stars and whether the sound is on. A reload starts the act again.
- In the show, the hoops also spin in place before the first sway and after the last. If your device
  asks for less motion, they don't, and there's no confetti.

## What's proved

These hold for any hoops and any sways. The claims are in site/src/rules.

- On each move of a routine, every hoop climbs or sinks by just its lean and the sway, keeps its
  size, and turns clockwise by one, two or three quarters, as its size says.
- Two hoops of one size never share a height, and never change order, however long the routine is.
  No hoop leaves the performer.
- The rules refuse a sway only if it would break the line above, and the routine is then unchanged.
  The hoops that a refusal names really would crash, drop or fly off.
- A position counts as a dead end exactly when every sway would be refused.
- Hoops count as a rainbow exactly when each is higher than the next, and only then have no tangles.
- Any puzzle that loads can be solved in its par, and not in fewer sways.
- There's a hint for every position but a rainbow. If you can still make par, or are within three
  sways of a rainbow, it gives the first sway of a shortest way there, and that way's length.
  Otherwise it sends you back far enough to make par, and no further.
- Recording a try gives stars only if its sways lead from that puzzle's own start to a rainbow:
  three for par, two for one or two sways more, and one for anything longer.
- Recording keeps the better of the old and new stars, and changes no other puzzle's.

The compiler also checks, by a claim in app.stet, that the page writes to the browser's storage only
from the function that records a try and the one that switches the sound.

### Where the proofs stop

- They cover what the rules work out, and not what the page shows or says about it, or which rule a
  button calls.
- That the page records a try when it's solved, by the one line of `save_stars`, is only tested.
  Stars that are already in the browser are believed, even if someone wrote them there by hand.
- A puzzle's own start is whatever `start_of` deals for its number. The proofs about puzzles, hints
  and stars assume that the dealing ends, and say nothing of which hoops it deals.

## What's only tested

- That there are 15 heights, and that all twelve acts load, with their known solutions and pars.
- That an encore keeps its hoops. About 400 of the 65,536 are pinned, and two of those are also read
  back from the canvas at their addresses.
- The number of tangles, when it isn't zero, and which puzzle is offered next.
- That the animation ends where the rules say, however quickly the player goes.
- That the show makes each sway on its beat, for generated routines, and holds still for someone who
  wants less motion. One show is followed pose by pose in the canvas's pixels.
- The page itself: the buttons and their arrows, keys, dragging, addresses, the wording of hints and
  refusals, the text that's saved, and fitting small screens. Tests read the chart, three of the
  hoops, her hips and the final rainbow back from the canvas's pixels.
- When the band plays, and the tune of one short show. Nobody has listened to it.

The rest of the scenery, including the confetti, has only been looked at. Nothing checks that a drag
with the right mouse button is ignored, since the test browser can't make one.

## The code

In site/src, rules/ has the puzzle, and knows nothing about the page. game.stet has the state of
play, and motion.stet has the animation's. reel.stet, show.stet and scene.stet work out each frame as
plain data, which picture/ paints. Most of the other files are views, starting from app.stet.

It uses Stet's look, icons, dialog, shortcuts and tooltips. It leaves out extra/undo, since the
routine is already its own history and the show has to read it. It also leaves out extra/gestures,
which pans and zooms, where a drag here only picks one of four directions.
