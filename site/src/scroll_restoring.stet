// A workaround, which is the only reason that the page has the Navigation port. package.stet keeps
// that port to this file, so nothing else belongs here.
//
// After Back, Forward or a reload, Stet scrolls the page to where it was left. If the page is now
// too short for that, it tries again at every frame, until it hears the wheel. That isn't
// documented, and scrolling.tests will fail if it changes.
import browser

// Lets Stet try once, and then sends a false wheel event. Sending any event counts as Navigation.
pub fn stop() {
  _ = await Window.next_frame()
  _ = await window.dispatch_event(browser.Event("wheel"))
}
