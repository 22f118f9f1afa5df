import test_tabs { BrowserTab, css, open_blank_tab, open_tab, wait }
import ./leg { Leg }
import ./player { click_hole, drag, is_peg_in, listed, play, play_plan, resting_place, text }
import ./wild { wild_campsite }

with test_tabs

test "going to another campsite leaves nothing of the last one behind" {
  tab = open_tab("/?site=12")
  drag(tab, "2,2", "4,2")
  click_hole(tab, "1,6")
  tab.click(css("nav a", text: "2"))
  expect text(tab, "h2") == "Give and Take" and text(tab, ".peg") == "A | B | C"
  expect text(tab, ".score") == "0 moves Par 2" and tab.is_disabled("Undo")
  expect text(tab, ".peg[aria-pressed=true]") == ""
    and resting_place(tab, "#peg-0") == "(240.0 60.0)"
  tab.back()
  expect text(tab, ".eyebrow") == "Campsite 12 of 12" and is_peg_in(tab, "A", "2,2")
}

test "the link to the current campsite keeps its round and hint, but a trip to another doesn't" {
  set_time_limit(120s)
  tab = open_tab("/?site=3")
  play(tab, "C9,7")
  tab.click("Hint")
  tab.click(css("nav a[href='?site=3']"))
  expect listed(tab) == "C9,7"
  expect text(tab, "#status") == "The camper would move peg A next. Ask again to see where."
  for number in [4, 3] { tab.click(css("nav a[href='?site={number}']")) }
  expect listed(tab) == "" and tab.is_disabled("Undo")
  expect text(tab, ".pole-gauge dd") == "2.2 paces off | 1.8 paces off"
}

test "a link on the trail gives its campsite's name and stars, and a leg's gives no name" {
  tab = open_tab("/?hike=7&leg=1")
  tab.store(:local, "logbook", `{"best":{"Short Rope":3}}`)
  expect tab.attribute("3. Short Rope, 2 of 3 stars", "data-tip") == "Short Rope"
  expect tab.attribute("Leg 2, 0 of 3 stars", "data-tip") is none
}

test "an address opens its wild number, or else its site, or else its hike, whichever is good" {
  (query, name, label) = each(
    ("site=3&wild=8", "Foxglove Bank", "Wild campsite 8"),
    ("site=3&wild=-1", "Short Rope", "Campsite 3 of 12"),
    ("site=13&wild=x&hike=7&leg=2", "Heron Dell", "Hike 7, leg 2 of 4"),
  )
  tab = open_tab("/?{query}")
  expect text(tab, "h2") == name and text(tab, ".eyebrow") == label
  if name == "Heron Dell" { expect text(tab, "#wind dd") == "light, from the south" }
}

test "an address that names no campsite opens the trail" {
  tab = open_tab(each("/?site=99", "/?wild=soup"))
  expect text(tab, "h2") == "First Peg"
}

test "a wild campsite's address gives a friend the same puzzle" {
  tab = open_tab("/")
  tab.click("Random site")
  expect text(tab, ".eyebrow").starts_with("Wild campsite")
  friend = open_tab(tab.address(), browser: "friend")
  expect friend.attribute(css(".hem"), "d") == tab.attribute(css(".hem"), "d")
  expect text(friend, ".pole-gauge") == text(tab, ".pole-gauge")
}

test "tonight's campsite changes with the date" {
  tab = open_tab("/")
  tab.click("Tonight's site")
  expect tab.address() == "/?wild=20270301"
  wait(24h)
  tab.click("Tonight's site")
  expect tab.address() == "/?wild=20270302"
}

test "tonight's campsite goes by the player's own date" {
  // It's 09:00 on March 1 in UTC, and 23:00 the day before in Hawaii.
  tab = open_blank_tab()
  tab.set_time_zone("Pacific/Honolulu")
  tab.visit("/")
  tab.click("Tonight's site")
  expect tab.address() == "/?wild=20270228"
}

test "a second random campsite isn't the first again" {
  tab = open_tab("/")
  tab.click("Random site")
  first = tab.address()
  tab.click("Random site")
  expect tab.address() != first
}

fn wild_number(tab: BrowserTab) -> Int {
  tab.address().strip_prefix("/?wild=")?.to_int() else panic("it's a wild campsite")
}

test "the next site after tonight's isn't tomorrow's" {
  set_time_limit(120s)
  tab = open_tab("/?wild=20270109")
  play(tab, "A2,1 B9,2")
  if each(true, false) { tab.click("Next site") } else { tab.press("n") }
  expect wild_number(tab) < 100_000
}

test "the next site after a wild one that's no date is the next number" {
  set_time_limit(120s)
  tab = open_tab("/?wild=8")
  play(tab, "A3,1")
  if each(true, false) { tab.click("Next site") } else { tab.press("n") }
  expect tab.address() == "/?wild=9"
}

test "just the eight-digit numbers lead on to a random site, by the link and by the shortcut" {
  set_time_limit(120s)
  number = each(9_999_999, 10_000_000, 2027_12_31, 99_999_999, 100_000_000)
  tab = open_tab("/?wild={number}")
  tab.set_reduced_motion(true)
  play_plan(tab, wild_campsite(number))
  if each(true, false) { tab.click("Next site") } else { tab.press("n") }
  next = wild_number(tab)
  expect if "{number}".size == 8 { next < 100_000 } else { next == number + 1 }
}

test "a leg's address opens it, with its par and what it promises" {
  set_time_limit(120s)
  (leg, par, tip) = each(
    (1, "Par 2", "This leg can be won in 2 moves, and no fewer."),
    (2, "Par 3", "This leg can be won in 3 moves, and no fewer."),
    (3, "Par 4", "This leg can be won in 4 moves, but their order matters."),
    (4, "Par 5", "This leg can be won in 5 moves, but some peg has to move twice."),
  )
  tab = open_tab("/?hike=7&leg={leg}")
  expect text(tab, ".eyebrow") == "Hike 7, leg {leg} of 4"
  expect text(tab, "#par") == par and text(tab, ".tip") == tip
}

test "a bad hike is ignored, and a good site or wild number comes first" {
  (query, name) = each(
    ("hike=0", "First Peg"),
    ("hike=10000", "First Peg"),
    ("hike=x&leg=2", "First Peg"),
    ("hike=7&site=3", "Short Rope"),
    ("hike=7&wild=8", "Foxglove Bank"),
  )
  tab = open_tab("/?{query}")
  expect text(tab, "h2") == name
  tab.click("Hint")
  expect tab.count(css("#hinted-peg")) == 1
}

test "the first hike follows the trail's end, and the last hike's" {
  set_time_limit(120s)
  place = each(Stop.trail(12), :hike(Leg(9999, 4)))
  tab = open_tab("/{place.address()}")
  tab.set_reduced_motion(true)
  play_plan(tab, place.campsite())
  if each(true, false) { tab.click("Next site") } else { tab.press("n") }
  expect tab.address() == "/?hike=1&leg=1" and text(tab, ".eyebrow") == "Hike 1, leg 1 of 4"
}
