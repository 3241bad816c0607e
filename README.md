# A Waist Full of Hoops

A circus puzzle on a canvas. One sway moves every hula hoop at once. Find the few sways that sort
them into a rainbow, and then watch the performer do your routine at full speed, to its own tune.

Twelve acts grow from two hoops to a dozen. After them come numbered encores, each of which has an
address that you can send to a friend.

Sway with the four buttons, with the arrow keys, or by dragging on the stage. Z undoes a sway, R
restarts and H gives a hint. The chart shows each hoop as a bead, with its place in the rainbow and an
arrow for its lean. Point at a sway to see what it would do.

It's written in Stet, whose pages are experimental, and it has only been tried in Chromium.

    stet run --watch    # serves the page
    stet prove          # proves the claims
    stet test           # runs the tests, which need Chromium
    stet release        # writes the site to site/dist

## A question that the brief leaves open

Whether a hoop climbs depends only on its lean and the sway, yet hoops of one size may never meet.
So what happens when a sway would bring two together? If one blocked or pushed the other, its climb
would depend on its neighbors. Here, **that sway is refused,** and the page says which hoops would
crash. So is a sway that would take a hoop off the performer. A refused sway isn't a move: nothing
turns, and it doesn't count.

## The rules

- A hoop is at one of 15 heights, and leans back, right, front or left.
- A sway lifts the hoops that lean into it by one, drops those that lean away by one, and leaves the
  rest level.
- On every move, a large hoop turns one quarter clockwise, a medium one two, and a small one three.
- Hoops of one size never pass each other or share a height. Hoops of different sizes may do both.
- In a rainbow, each hoop is strictly higher than the next, from red down to violet. Gaps are fine.
- Par is the fewest sways that make a rainbow. It earns three stars, up to two more sways earn two,
  and any other solution earns one. Hints and Undo cost nothing, and no act is locked.
- The browser keeps your best stars and whether the sound is on. A reload starts the act again.
- In the show, the hoops also spin in place before the first sway and after the last. If your device
  asks for less motion, they don't, and there's no confetti.

## What's proved

These hold for any hoops and any sways. The claims are in site/src/rules.

- On each move of a routine, every hoop climbs or sinks by just its lean and the sway, keeps its
  size, and turns by its size's number of quarters.
- Two hoops of one size never share a height, and never change order, however long the routine is.
  No hoop leaves the performer.
- The rules refuse a sway only if it would break the line above, and the routine is then unchanged.
- Taking sways back leaves the earlier part of the routine exactly as it was.
- Hoops count as a rainbow exactly when each is higher than the next.
- Any puzzle that loads can be solved in its par, and not in fewer sways.
- Recording a result keeps the better of the old and new stars, and lowers no other puzzle's.

## What's only tested

- That the turns are one, two and three quarters, and that all twelve acts and a sample of the
  encores load.
- That hints lead to a rainbow, from generated positions, and that tangles are counted rightly.
- That the animation ends where the rules say, however quickly the player goes.
- The page itself: buttons, keys, dragging, addresses, saving, the show, and fitting small screens.
  Tests read the chart, two of the hoops and the final rainbow back from the canvas's pixels.
- When the band plays, and some of its notes. Nobody has listened to it.

The rest of the scenery has only been looked at.

## The code

In site/src, rules/ has the puzzle, and knows nothing about the page. game.stet has the state of
play, and motion.stet has the animation's. reel.stet, show.stet and scene.stet work out each frame as
plain data, which picture/ paints. Most of the other files are views, starting from app.stet.

It uses Stet's look, icons, dialog, shortcuts and tooltips. It leaves out extra/undo, since the
routine is already its own history and the show has to read it. It also leaves out extra/gestures,
which pans and zooms, where a drag here only picks one of four directions.
