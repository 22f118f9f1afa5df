// Helpers for the page tests of hikes, and of what a hint costs there.
import test_tabs { BrowserTab, css, open_tab, wait }
import ./campsite { Campsite }
import ./hike { leg_campsite }
import ./leg { HikeNumber, Leg }
import ./player { text }

pub fn open_leg(hike: HikeNumber, number: Int) -> (BrowserTab, Campsite) {
  tab = open_tab("/?hike={hike}&leg={number}")
  tab.set_reduced_motion(true)
  (tab, leg_campsite(Leg(hike, number)))
}

// How many stars each of the four links draws.
pub fn leg_stars(tab: BrowserTab) -> List<Int> {
  List.filled_by(4, i => tab.count(css(".legs li:nth-child({i + 1}) .earned")))
}

// The links that are marked as helped.
pub fn helped_legs(tab: BrowserTab) -> List<Int> {
  [1, 2, 3, 4].filter(number => tab.count(css(".legs li:nth-child({number}) .helped")) == 1)
}

// Stores these members, each of which is a leg's name and its entry.
pub fn store_entries(tab: BrowserTab, entries: [Text]) {
  tab.store(:local, "hikes", "\{\"legs\":\{{entries.join(",")}}}")
}

// This repeats the words in status.stet on purpose, so that a slip there fails a test.
pub const warning = "A hint here costs the third star. Ask again to take it."

pub fn expect_warning(tab: BrowserTab) {
  expect text(tab, "#status") == warning and tab.count(css(".hint")) == 0
}

pub fn expect_peg_named(tab: BrowserTab) {
  expect text(tab, "#status").ends_with("next. Ask again to see where.")
  expect tab.count(css("#hinted-peg")) == 1 and tab.count(css("#hinted-hole")) == 0
}

// Asks for a hint, reads the warning, and asks again.
pub fn accept_hint(tab: BrowserTab) {
  tab.press("h")
  wait(500ms)
  tab.press("h")
}
