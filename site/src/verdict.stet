// What takes the place of the controls once the hoops are sorted.
import browser
import widgets/toasts
import ./address
import ./game
import ./motion
import ./stage
import ./stars { StarRow }

fn watch_again() {
  motion.replay()
  stage.bring_into_view()
}

fn select_all(field: HTMLInputElement) { field.select() }

pub view Verdict() {
  // The show's link, if the browser wouldn't copy it.
  var uncopied: Text? = none

  action copy_link() {
    skip if running

    link = address.in_full(address.of_show(game.puzzle.billing, game.routine.sways))
    if await Clipboard.write(link) {
      @uncopied = none
      toasts.show("Link copied.", kind: :success, duration: 2s)
    } else {
      @uncopied = link
    }
  }

  next = game.puzzle.billing.next()

  <div class="corners">
    <div class="award"><StarRow stars={game.stars}/></div>
    <a class="button primary cue bottom left" autofocus href={address.of(next)}>
      "On to {next.label()}"
    </a>
    // This takes Redo's place, where one click too many has to be harmless.
    <button class="bottom right" on.click={watch_again()}>"Watch again"</button>
    <button class="top left" on.click={game.play(:restart)}>"Try again"</button>
    <button class="top right" on.click={copy_link()}>"Copy link"</button>
  </div>
  if @uncopied is some(link) {
    <label>
      "Your browser wouldn't copy the link, so copy it from here"
      <input readonly autofocus value={link} on.mount={select_all(element)}/>
    </label>
  }
}

// All that's offered to someone who's only watching.
pub view Seat() {
  <div class="corners seat">
    <button class="top left" on.click={watch_again()}>"Watch again"</button>
    // This takes Hint's place, so that a double click can't edit the visitor's own plan.
    <a class="button primary top right" autofocus href={address.of(game.puzzle.billing)}>
      "Try it yourself"
    </a>
  </div>
}
