// What takes the place of the controls once the hoops are sorted.
import ./address
import ./band
import ./game
import ./motion
import ./music
import ./stage
import ./stars { StarRow }

fn watch_again() {
  motion.replay()
  stage.bring_into_view()
}

pub view Verdict() {
  task accompany {
    restart on motion.performed_beat

    if motion.performed_beat is some(beat) { band.play(music.for_show(game.rehearsal, beat)) }
  }

  next = game.puzzle.billing.next()

  <div class="corners">
    <div class="award"><StarRow stars={game.stars}/></div>
    <a class="button primary cue bottom left" autofocus href={address.of(next)}>
      "On to {next.label()}"
    </a>
    // This takes Redo's place, where one click too many has to be harmless.
    <button class="bottom right" on.click={watch_again()}>"Watch again"</button>
    <button class="top left" on.click={game.restart()}>"Try again"</button>
  </div>
}
