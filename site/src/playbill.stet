// The list of acts. None of them is locked.
import widgets/dialog
import ./address
import ./game
import ./rules/acts { ActNumber, Billing, act_count }
import ./stars { StarRow }

pub view Playbill(on.close) {
  encore = game.progress.first_unsolved(:encore(1))

  <dialog.Dialog class="playbill" aria-label="Tonight's acts" on.close={on.close()}>
    <header>
      <h2>"Tonight's acts"</h2>
      <p class="muted">"{game.progress.stars_in_acts()} of {3 * act_count} stars"</p>
    </header>
    <nav>
      for number in 1..=act_count { <Ticket number={number} on.pick={on.close()}/> }
    </nav>
    <footer>
      <a class="button" href={address.of(encore)} on.click={on.close()}>"Play {encore.label()}"</a>
      <button on.click={on.close()}>"Close"</button>
    </footer>
  </dialog.Dialog>
}

view Ticket(number: ActNumber, on.pick) {
  billing = Billing.act(number)
  is_current = address.billing() == billing

  <a
    class="ticket"
    href={address.of(billing)}
    aria-current={if is_current { "page" }}
    autofocus={is_current}
    on.click={on.pick()}
  >
    <span class="eyebrow">{billing.label()}</span>
    <strong>{acts.title_of(number)}</strong>
    <StarRow stars={game.progress.stars(billing)}/>
  </a>
}
