// What takes the place of the controls once the hoops are sorted.
import ./address
import ./game
import ./motion
import ./stage
import ./stars { StarRow }

fn watch_again() {
  motion.replay()
  stage.bring_into_view()
}

pub view Verdict() {
  next = game.puzzle.billing.next()

  <div class="corners">
    <div class="award"><StarRow stars={game.stars}/></div>
    <a class="button primary cue bottom left" autofocus href={address.of(next)}>
      "On to {next.label()}"
    </a>
    // This takes Redo's place, where one click too many has to be harmless.
    <button class="bottom right" on.click={watch_again()}>"Watch again"</button>
    <button class="top left" on.click={game.restart()}>"Try again"</button>
  </div>
}

// All that's offered to someone who's only watching.
pub view Seat() {
  <div class="stack">
    <a class="button primary cue" autofocus href={address.of(game.puzzle.billing)}>"Try it yourself"</a>
    <button on.click={watch_again()}>"Watch again"</button>
  </div>
}
