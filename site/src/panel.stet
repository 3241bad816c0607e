// Everything beside the stage: the act's name, the score and the controls.
import icons { Icon }
import ./address
import ./band
import ./curtain
import ./game
import ./motion
import ./music
import ./pad { Pad }
import ./steps { ShowSteps, Steps }
import ./verdict { Seat, Verdict }

pub view Panel() {
  task accompany {
    restart on motion.performed_beat

    if motion.performed_beat is some(beat) { band.play(music.for_show(game.routine, beat)) }
  }

  <section class="panel" aria-label="Controls">
    <hgroup>
      <p class="eyebrow">{game.puzzle.billing.label()}</p>
      <h2>{game.puzzle.title}</h2>
    </hgroup>
    <p
      id="remark"
      class="remark"
      class.is-reply={game.reply is not none or game.is_removing}
      role="status"
    >
      {game.remark}
    </p>
    <Score/>
    if game.is_watching {
      <Seat/>
      <ShowSteps/>
    } else {
      if game.is_solved {
        <Verdict key={curtain.turn}/>
      } else {
        <Controls/>
      }
      <Steps/>
      <Footer/>
    }
  </section>
}

view Score() {
  <dl class="score">
    <div><dt>"Sways"</dt><dd>"{game.sway_count}"</dd></div>
    <div data-tip="The fewest sways that can sort these hoops">
      <dt>"Par"</dt><dd>"{game.puzzle.par}"</dd>
    </div>
    <div data-tip="Pairs of hoops that are level, or the wrong way up">
      <dt>"Tangles"</dt><dd>"{game.pose.tangles()}"</dd>
    </div>
  </dl>
}

view Controls() {
  <div class="corners">
    <Pad/>
    <button class="bottom left" disabled={game.sway_count == 0} on.click={game.play(:undo)}>
      <Icon name={icons.undo_2}/>"Undo"
    </button>
    <button class="bottom right" disabled={not game.has_sways_ahead} on.click={game.play(:redo)}>
      <Icon name={icons.redo_2}/>"Redo"
    </button>
    <button class="top left" disabled={not game.has_sways_ahead} on.click={game.play(:cut)}>
      <Icon name={icons.scissors}/>"Cut"
    </button>
    <button class="top right" on.click={game.play(:hint)}>
      <Icon name={icons.lightbulb}/>"Hint"
    </button>
  </div>
}

view Footer() {
  <footer>
    if not game.is_solved {
      <button disabled={game.plan.is_empty()} on.click={game.play(:restart)}>
        <Icon name={icons.rotate_ccw}/>"Restart"
      </button>
    }
    <button
      disabled={game.plan.is_empty()}
      aria-pressed={game.is_removing}
      on.click={game.toggle_removing()}
    >
      <Icon name={icons.eraser}/>"Remove"
    </button>
    if game.best is some(best) {
      <a class="button" href={address.of_show(game.puzzle.billing, best.sways)}>
        <Icon name={icons.play}/>"Watch my best"
      </a>
    }
  </footer>
}
