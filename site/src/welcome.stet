// What a visitor sees first, beside the opening number.
import ./address
import ./game
import ./help { Rules }

pub view Welcome() {
  next = game.progress.first_unsolved(:act(1))

  <section class="panel" aria-label="Welcome">
    if address.seeks_puzzle() {
      <p class="alert warning" role="alert">
        "There's no such puzzle. Check the address, or start here."
      </p>
    }
    <hgroup>
      <p class="eyebrow">"Roll up, roll up!"</p>
      <h2>"One sway moves every hoop"</h2>
    </hgroup>
    <p>
      "Find the few sways that sort her hoops into a rainbow, and then watch her perform them at full speed."
    </p>
    <a class="button primary cue" href={address.of(next)}>
      if next == :act(1) { "Step into the ring" } else { "Carry on with {next.label()}" }
    </a>
    <Rules/>
  </section>
}
