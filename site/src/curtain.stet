// When a puzzle or a show begins. The address makes a request, which opens a puzzle. The player's
// steps can then begin and end shows without reopening it, so the stage has more turns than there
// are requests.
import browser
import ./address
import ./game
import ./rules/acts { Billing }

// How many times Back or Forward has led here. That begins everything afresh, even if nothing else
// has changed, as when the browser wakes a page that it kept just as it was left.
var returns = 0

task count_returns {
  window.on_popstate(_ => @returns += 1)
  window.on_pageshow(event => if event.persisted { @returns += 1 })
}

pub type Request { pub readonly billing: Billing?, pub readonly show: Text?, returns: Int }

// What the address asks for. Whenever this changes, the page opens it.
pub live request = Request { billing: address.billing(), show: address.show(), returns: @returns }

// `show_length` is none until there's a rainbow. A removal can lead straight from one show to
// another, which is always shorter, so a Bool wouldn't do.
pub type Turn { billing: Billing, is_watching: Bool, show_length: Size?, returns: Int }

// What's on the stage. Whenever this changes, the stage comes into view and the verdict starts
// over.
pub live turn = Turn {
  billing: game.puzzle.billing,
  is_watching: game.is_watching,
  show_length: if game.is_solved { some(game.sway_count) } else { none },
  returns: @returns,
}
