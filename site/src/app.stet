// A circus puzzle, in which a few sways sort a performer's hoops into a rainbow.
import site
import widgets/toasts
import widgets/tooltips
import ./band { BrowserSpeaker, Speaker }
import ./curtain
import ./game
import ./keeping
import ./keys
import ./masthead { Masthead }
import ./panel { Panel }
import ./rules/attempt { Attempt }
import ./stage { Stage }
import ./swipe
import ./welcome { Welcome }

with Speaker = BrowserSpeaker {}

// No other handler may save anything, so none can go round the proofs about `Progress.record`.
claim never uses Storage.set except [
  game.save_stars,
  keeping.save_plan,
  keeping.save_best,
  band.toggle,
]

// Nor can any go round `game.save`, which is never called while a show is being watched.
claim never uses Storage.set except [game.save, band.toggle]

// Only `game.remove` takes a sway out, and that's never called unless the page is waiting for one.
claim never uses Attempt.remove except [game.remove]

const config = site.Config { base: "./" }

live billing = curtain.request.billing

task follow_address {
  restart on curtain.request

  swipe.cancel()
  match @billing {
    some(named) => game.begin(named, curtain.request.show)
    none => game.perform_opening_number()
  }
}

view Page() {
  <div class="circus dark" on.keydown={if @billing is not none { keys.press(event) }}>
    <Masthead/>
    <main>
      <Stage/>
      if @billing is none { <Welcome/> } else { <Panel/> }
    </main>
    <tooltips.Tooltips/>
    <toasts.ToastList/>
  </div>
}
