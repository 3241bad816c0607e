# Reviews

## 2027-01-08, at d49b3f4

B, R, F and L are sways back, right, front and left. Everything here was seen in the released site, in
Chromium.

### One bug: the Restart key, with nothing to restart, erases another tab's saved plan

- **Input.** With nothing saved, open `?act=10` in two tabs. In the first, sway B L F R. In the second,
  where the plan is empty and Restart is disabled, press the R key. Reload the first.
- **Right answer.** The plan is still B L F R. README.md says that of two tabs on one puzzle, the plan
  "that was changed last is kept", and the second tab's plan never changed. Z, Y, X, D and H in that tab
  do leave the saved plan alone.
- **What happened.** Nothing changes on either screen, but "plan/act-10" is deleted. After the reload, the
  first tab's plan is empty and Sways is 0, with no warning and no way back. Stars and bests aren't involved.

### For the owner to decide

README.md allows each of these, but each can cost a player something.

- **One bad entry hides every star, and the page says nothing.** With "progress" set to
  `{"best":{"act-2":3,"act-3":3,"act-4":4}}`, Acts shows 0 of 36. Solving act 1 then leaves only its own
  stars. The old text is moved to "progress.unread", but a player can't get it back from the page.
- **Stars that failed to save can stay lost after there's room again.** Fill the storage and solve act 1.
  Free it, solve act 2 in another tab, and then Undo and Redo in the first. That saves act 1's plan and
  best, but not its stars, and a notice says that the save failed. After a reload, act 1 performs its
  three-star show, while Acts counts only act 2's stars.
- **Just moving the marker in an old tab replaces a newer plan.** Open a plan of B in act 10 in two tabs,
  and sway L F R in the first. One Undo in the second leaves the saved plan as B, with no warning.
- **One press of R erases a saved plan for good.** It doesn't ask, and Undo and Redo don't bring the plan
  back. R is also the letter for a sway to the right in a show's link.

### Tried, with nothing wrong

- 5,850 random steps in all twelve acts and nine encores, against a model written apart from the code.
  They mixed sways, Undo, Redo, Cut, Restart, picks, 266 removals, reloads, and Watch my best followed by
  Back. After each, the hoops' description, row, score, par and saved plan, best and stars all agreed.
- 91 hints against a separate search, and the 400 pinned encores as the built page deals them.
- Double clicks and double taps on a sway that's being removed, and on the buttons that change the screen.
  A held Enter, keys with Ctrl, Alt or Meta, keys behind a dialog, and a drag that ends off the stage.
- Nineteen odd addresses, seven damaged plans, storage that's full or blocked, and a plan of 8,001 sways,
  which opened in under two seconds.

Not tried: other browsers, a real screen reader, the sound, and two tabs that save within milliseconds.

## 2027-01-08, at f68a902

A second review of the same code, which looked where the first didn't. Everything here was seen in the
released site, in Chromium. The bug above is still there.

### One bug: Back brings up an old plan, and the next move saves it over the newer one

- **Input.** Use one tab, with nothing saved. Open `?act=10` and sway B. Paste a friend's link,
  `?act=10&show=BLFRB`, into the address bar, press Try it yourself, and sway L F R. The plan is now
  B L F R, and is saved. Press the browser's Back twice, which returns to `?act=10`. Undo once, and reload.
- **Right answer.** After Back, the plan is B L F R, and after the Undo and the reload it's the same, with
  Sways at 3. README.md says that the browser keeps each puzzle's plan, and that Undo only moves the marker.
  It allows an old plan only in a second tab, until that opens the puzzle again. Back does show the newest
  plan if the puzzle was left by Acts.
- **What happened.** After Back, the plan is just B, though B L F R is still saved. The Undo saves B in its
  place, so L F R are lost, with no warning and no way back. A sway in place of the Undo loses them too.
  Stars and bests are up to date after such a Back.
- **The wait to remove comes back too.** In act 10, sway B L F and press D. Enter `?act=3` in the address
  bar, and press Back. README.md says that leaving the puzzle stops the waiting, as it does by Acts. But the
  page still says "Pick a sway to remove.", and picking the second sway leaves B F.

### For the owner to decide

- **Pinching the stage to enlarge the chart makes a sway.** On a phone, with a plan of B L F R B in act 10
  and the marker after the first, spread two fingers up and down the chart. Nothing zooms, the plan is saved
  as B B F R B, and Undo doesn't bring the L back. A test has two fingers make one sway, so it may be meant.
- **After Back or a reload, a show can begin with the stage scrolled away.** At 375 by 553, solve act 10,
  scroll down to Watch my best, press it, and go Back. The show begins with the stage's top 114 pixels out of
  sight, or 267 of its 320 at 320 by 400. README.md says that the page scrolls to the stage when a show
  begins, but an owner might want Back to keep its place.
- **Two tabs that solve different puzzles at the same instant lose one puzzle's stars.** README.md's limit
  names only the best of one puzzle. When a script solved acts 1 and 2 in the same millisecond, both bests
  were saved, but only one act's stars, in 20 tries of 20. At 20 ms apart none was lost, so a player is
  unlikely to meet it.

### Tried, with nothing wrong

- The notes that reach the browser's audio: after a first key or drag, through a show, on muting or leaving
  in mid-show, in a hidden tab, after Back, when another tab mutes, and with a damaged setting.
- The chart as it's painted, against the hoops' description, after 90 quick bursts of random sways, picks,
  removals and other moves, 802 in all.
- Double taps and clicks that remove a sway and so begin or end a show, in five window sizes.
- Enter and Space, held or repeated, on controls that then go or are disabled. R in a dialog, after Tab, a
  click or Back. Caps Lock, and a keyboard that swaps Z and Y. On a Russian layout, the keys in Z's and R's
  places do nothing.
- Links and saves in German, Arabic and Turkish locales, from a folder's index.html with extras in the address.
- Forced colors, a light theme, a phone on its side, and windows from one pixel to 5,120 wide.
- Storage that's cleared from another tab, and a restart of the browser.
- slow/every_encore.stet, which passes: all 65,536 encores load, and are unchanged.

Not tried: other browsers, a real phone or screen reader, and listening to the sound.
