// A circus puzzle, in which a few sways sort a performer's hoops into a rainbow.
import site
import ./address
import ./game
import ./keys
import ./masthead { Masthead }
import ./panel { Panel }
import ./stage { Stage }

const config = site.Config { base: "./" }

live billing = address.billing()

task follow_address {
  restart on @billing

  game.begin(@billing else :act(1))
}

view Page() {
  <div class="circus dark" on.keydown={keys.press(event)}>
    <Masthead/>
    <main>
      <Stage/>
      <Panel/>
    </main>
  </div>
}
