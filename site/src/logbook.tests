import test_tabs { css, open_tab }
import ./leg { Leg }
import ./player { drag, play, play_plan, press_keys, text }
import ./wild { wild_campsite }

with test_tabs

test "a best result is kept until it's beaten" {
  set_time_limit(120s)
  tab = open_tab("/")
  drag(tab, "6,2", "7,2")
  drag(tab, "7,2", "8,2")
  drag(tab, "8,2", "10,2")
  expect text(tab, "#status") == "Supper is served! That took 3 moves, and par is 1."
  expect tab.count(css(".award .earned")) == 1 and text(tab, "#par") == "Best 3 · Par 1"

  for _ in 0..2 { tab.click("Undo") }
  drag(tab, "7,2", "10,2")
  expect tab.count(css(".award .earned")) == 2 and text(tab, "#par") == "Best 2 · Par 1"

  tab.click("Undo")
  drag(tab, "7,2", "8,2")
  drag(tab, "8,2", "10,2")
  expect tab.count(css(".award .earned")) == 1 and text(tab, "#par") == "Best 2 · Par 1"

  tab.reload()
  expect text(tab, "h2") == "Give and Take" and text(tab, "#total") == "2 of 36 stars"
  expect tab.count(css("nav li:first-child .earned")) == 2
}

test "two tabs add to the same logbook, and neither is moved by the other" {
  set_time_limit(120s)
  (first, second) = (open_tab("/"), open_tab("/"))
  play_plan(second, campsites[0])
  second.click("Next site")
  play_plan(second, campsites[1])
  expect text(first, "h2") == "First Peg"
  drag(first, "6,2", "7,2")
  drag(first, "7,2", "10,2")
  expect text(first, "#total") == "6 of 36 stars" and text(second, "#total") == "6 of 36 stars"
}

test "the whole trail can be played in par, and leads to the first hike" {
  set_time_limit(120s)
  tab = open_tab("/")
  for site in campsites {
    expect text(tab, "h2") == site.name
    play_plan(tab, site)
    expect text(tab, "#status").ends_with("right on par.")
    expect tab.count(css(".pole.covered")) == site.marked.size
    tab.click("Next site")
  }

  expect text(tab, ".eyebrow") == "Hike 1, leg 1 of 4"
  play_plan(tab, Stop.hike(Leg(1, 1)).campsite())
  expect tab.count(css(".award .earned")) == 3 and text(tab, "#total") == "36 of 36 stars"
}

test "nothing is saved for a puzzle that's half played, or for one in the wild" {
  set_time_limit(120s)
  tab = open_tab("/?site=2")
  drag(tab, "4,1", "6,1")
  tab.reload()
  expect text(tab, ".score") == "0 moves Par 2"
  tab.visit("/?wild=1")
  play_plan(tab, wild_campsite(1))
  expect text(tab, ".score") == "2 moves Par 2" and tab.stored(:local, "logbook") is none
  tab.visit("/?site=2")
  play_plan(tab, campsites[1])
  expect tab.stored(:local, "logbook") == `{"best":{"Give and Take":2}}`
}

test "the page opens at the first campsite that's unsolved, or else at the trail's start" {
  tab = open_tab("/")
  every_site = campsites.map(site => "\"{site.name}\":5").join(",")
  (logbook, name, stars) = each(
    (`{"best":{"First Peg":2,"Short Rope":2}}`, "Give and Take", 5),
    ("\{\"best\":\{{every_site}}}", "First Peg", 20),
    ("soup", "First Peg", 0),
  )
  tab.store(:local, "logbook", logbook)
  tab.reload()
  expect text(tab, "h2") == name and text(tab, "#total") == "{stars} of 36 stars"
}

test "an impossible best counts as no result, and the next win replaces it" {
  set_time_limit(120s)
  tab = open_tab("/")
  tab.store(:local, "logbook", `{"best":{"First Peg":-4,"Give and Take":2}}`)
  tab.reload()
  expect text(tab, "h2") == "First Peg" and text(tab, "#par") == "Par 1"
  expect text(tab, "#total") == "3 of 36 stars"
  play(tab, "B10,2")
  expect text(tab, "#par") == "Best 1 · Par 1" and text(tab, "#total") == "6 of 36 stars"
  tab.visit("/?site=1")
  tab.reload()
  expect text(tab, "#par") == "Best 1 · Par 1" and text(tab, "#total") == "6 of 36 stars"
}

test "a damaged best counts as no result, and costs no other" {
  set_time_limit(120s)
  damage = each("1.5", `"1"`, "null", "[1]", "1e999")
  tab = open_tab("/")
  tab.store(:local, "logbook", "\{\"best\":\{\"First Peg\":{damage},\"Give and Take\":2}}")
  tab.reload()
  expect text(tab, "h2") == "First Peg" and text(tab, "#par") == "Par 1"
  expect text(tab, "#total") == "3 of 36 stars"
  tab.focus(css("#peg-1"))
  press_keys(tab, "right right right right enter")
  expect text(tab, "#total") == "6 of 36 stars"
  expect tab.stored(:local, "logbook") == `{"best":{"Give and Take":2,"First Peg":1}}`
}

test "at every campsite, a stored best counts just when it's par or more" {
  set_time_limit(120s)
  tab = open_tab("/")
  past_par = each(-1000, -5, -1, 0, 1)
  entries = campsites.map(site => "\"{site.name}\":{site.plan.size + past_par}").join(",")
  tab.store(:local, "logbook", "\{\"best\":\{{entries}}}")
  stars = if past_par < 0 { 0 } else if past_par == 0 { 36 } else { 24 }
  expect text(tab, "#total") == "{stars} of 36 stars" and tab.count(css("nav .earned")) == stars
  for i, site in campsites {
    tab.click(css("nav a[href='?site={i + 1}']"))
    best = if past_par < 0 { "" } else { "Best {site.plan.size + past_par} · " }
    expect text(tab, "#par") == "{best}Par {site.plan.size}"
  }
}

test "a win over par replaces a best that's just under it, and leaves the rest" {
  set_time_limit(120s)
  tab = open_tab("/?site=2")
  tab.store(:local, "logbook", `{"best":{"Give and Take":1,"Short Rope":3}}`)
  play(tab, "A5,1 A6,1 B11,9")
  expect text(tab, "#par") == "Best 3 · Par 2"
  expect tab.stored(:local, "logbook") == `{"best":{"Give and Take":3,"Short Rope":3}}`
}
