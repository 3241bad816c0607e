// Each puzzle has an address, so that it can be shared, and the browser's Back button works.
import browser
import router
import ./rules/acts { ActNumber, Billing }
import ./rules/hoop { Direction }
import ./rules/letters

pub fn of(billing: Billing) -> Href {
  match billing {
    :act(number) => "?act={number}"
    :encore(number) => "?encore={number}"
  }
}

pub fn of_show(billing: Billing, sways: [Direction]) -> Href {
  match billing {
    :act(number) => "?act={number}&show={letters.of(sways)}"
    :encore(number) => "?encore={number}&show={letters.of(sways)}"
  }
}

// An address that works from anywhere, in whichever folder the page is served.
pub fn in_full(address: Href) -> Text { "{window.origin}{window.location.pathname}{address}" }

// The puzzle that the page's address names, if there's such a puzzle.
pub fn billing() -> Billing? {
  if number_after("act") is some(number) { return :act(try ActNumber.of(number)) }
  :encore(try u16.of(try number_after("encore")))
}

// The letters of the show that the page's address asks for, which may be any text at all.
pub fn show() -> Text? { router.query("show") }

// Whether the page's address is meant to lead to a puzzle, though it may name none.
pub fn seeks_puzzle() -> Bool {
  ["act", "encore", "show"].any(name => router.query(name) is not none)
}

fn number_after(name: Str) -> Int? { router.query(name)?.to_int() }
