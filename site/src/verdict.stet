// What takes the place of the controls once the hoops are sorted.
import icons { Icon }
import ./address
import ./game
import ./motion

pub view Verdict() {
  next = game.puzzle.billing.next()

  <div class="verdict">
    <a class="button primary cue" autofocus href={address.of(next)}>"On to {next.label()}"</a>
    <button on.click={motion.replay()}><Icon name={icons.play}/>"Watch again"</button>
    <button on.click={game.restart()}><Icon name={icons.rotate_ccw}/>"Try again"</button>
  </div>
}
