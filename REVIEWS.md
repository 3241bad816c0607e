# Reviews

## 2027-01-08, at d49b3f4

B, R, F and L are sways back, right, front and left. Everything here was seen in the released site, in
Chromium.

### One bug: the Restart key, with nothing to restart, erases another tab's saved plan

- **Input.** With nothing saved, open `?act=10` in two tabs. In the first, sway B L F R. In the second,
  where the plan is empty and Restart is disabled, press the R key. Reload the first.
- **Right answer.** The plan is still B L F R. README.md says that of two tabs on one puzzle, the plan
  "that was changed last is kept", and the second tab's plan never changed. Z, Y, X, D and H in that tab
  do leave the saved plan alone.
- **What happened.** Nothing changes on either screen, but "plan/act-10" is deleted. After the reload, the
  first tab's plan is empty and Sways is 0, with no warning and no way back. Stars and bests aren't involved.

### For the owner to decide

README.md allows each of these, but each can cost a player something.

- **One bad entry hides every star, and the page says nothing.** With "progress" set to
  `{"best":{"act-2":3,"act-3":3,"act-4":4}}`, Acts shows 0 of 36. Solving act 1 then leaves only its own
  stars. The old text is moved to "progress.unread", but a player can't get it back from the page.
- **Stars that failed to save can stay lost after there's room again.** Fill the storage and solve act 1.
  Free it, solve act 2 in another tab, and then Undo and Redo in the first. That saves act 1's plan and
  best, but not its stars, and a notice says that the save failed. After a reload, act 1 performs its
  three-star show, while Acts counts only act 2's stars.
- **Just moving the marker in an old tab replaces a newer plan.** Open a plan of B in act 10 in two tabs,
  and sway L F R in the first. One Undo in the second leaves the saved plan as B, with no warning.
- **One press of R erases a saved plan for good.** It doesn't ask, and Undo and Redo don't bring the plan
  back. R is also the letter for a sway to the right in a show's link.

### Tried, with nothing wrong

- 5,850 random steps in all twelve acts and nine encores, against a model written apart from the code.
  They mixed sways, Undo, Redo, Cut, Restart, picks, 266 removals, reloads, and Watch my best followed by
  Back. After each, the hoops' description, row, score, par and saved plan, best and stars all agreed.
- 91 hints against a separate search, and the 400 pinned encores as the built page deals them.
- Double clicks and double taps on a sway that's being removed, and on the buttons that change the screen.
  A held Enter, keys with Ctrl, Alt or Meta, keys behind a dialog, and a drag that ends off the stage.
- Nineteen odd addresses, seven damaged plans, storage that's full or blocked, and a plan of 8,001 sways,
  which opened in under two seconds.

Not tried: other browsers, a real screen reader, the sound, and two tabs that save within milliseconds.
