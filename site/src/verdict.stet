// What takes the place of the controls once the hoops are sorted.
import icons { Icon }
import ./address
import ./band
import ./game
import ./motion
import ./music
import ./stage
import ./stars { StarRow }

fn watch_again() {
  motion.replay()
  stage.bring_into_view()
}

pub view Verdict() {
  task accompany {
    restart on motion.performed_beat

    if motion.performed_beat is some(beat) { band.play(music.for_show(game.rehearsal, beat)) }
  }

  next = game.puzzle.billing.next()

  <div class="verdict">
    <div class="award"><StarRow stars={game.stars}/></div>
    <a class="button primary cue" autofocus href={address.of(next)}>"On to {next.label()}"</a>
    <button on.click={watch_again()}><Icon name={icons.play}/>"Watch again"</button>
    <button on.click={game.restart()}><Icon name={icons.rotate_ccw}/>"Try again"</button>
  </div>
}
