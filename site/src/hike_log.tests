// The results and helped marks that are kept for hikes, and where they send the player next.
import test_tabs { css, open_tab, wait }
import ./hike { leg_campsite }
import ./hiker {
  accept_hint, expect_peg_named, expect_warning, helped_legs, leg_stars, open_leg, store_entries,
}
import ./player { play, play_plan, text, win_in }

with test_tabs

// An entry for each of these legs, such as "7-3", with a best of five moves.
fn won(legs: Str) -> List<Text> {
  legs.words().list().map(leg => "\"{leg}\":\{\"best\":5,\"is_helped\":false}")
}

test "a hike that's won in par earns twelve stars, none of them the trail's" {
  set_time_limit(120s)
  tab = open_tab("/")
  tab.set_reduced_motion(true)
  expect text(tab, "#finished") == "Hikes finished: 0" and tab.count(css(".legs")) == 0
  tab.click("Go hiking")
  for number in 1..=4 {
    if number > 1 { tab.click("Next site") }
    expect text(tab, ".eyebrow") == "Hike 1, leg {number} of 4"
    expect text(tab, "#par") == "Par {number + 1}" and text(tab, "#finished") == "Hikes finished: 0"
    expect text(tab, "#hike-total") == "{3 * (number - 1)} of 12 stars"
    play_plan(tab, leg_campsite(Leg(1, number)))
  }

  expect tab.attribute("Next site", "href") == "?hike=2&leg=1"
  for _ in 0..2 {
    expect text(tab, "#hike-total") == "12 of 12 stars" and leg_stars(tab) == [3, 3, 3, 3]
    expect text(tab, "#finished") == "Hikes finished: 1" and text(tab, "#total") == "0 of 36 stars"
    tab.reload()
  }

  tab.click("Go hiking")
  expect text(tab, ".eyebrow") == "Hike 2, leg 1 of 4" and leg_stars(tab) == [0, 0, 0, 0]
}

test "a missing or bad leg opens the first that isn't won, and winning doesn't move on" {
  set_time_limit(120s)
  tab = open_tab("/")
  store_entries(tab, won("7-1 7-3"))
  tab.visit(each("/?hike=7", "/?hike=7&leg=5", "/?hike=7&leg=x"))
  tab.set_reduced_motion(true)
  expect text(tab, ".eyebrow") == "Hike 7, leg 2 of 4"
  play_plan(tab, leg_campsite(Leg(7, 2)))
  expect text(tab, ".eyebrow") == "Hike 7, leg 2 of 4" and tab.is_visible("Next site")
  expect text(tab, "#hike-total") == "6 of 12 stars" and leg_stars(tab) == [1, 3, 2, 0]
  tab.reload()
  expect text(tab, ".eyebrow") == "Hike 7, leg 4 of 4"
  tab.click("Go hiking")
  expect text(tab, ".eyebrow") == "Hike 1, leg 1 of 4"
}

test "Go hiking opens the lowest unfinished hike, and a finished one opens at its first leg" {
  tab = open_tab("/")
  store_entries(tab, won("3-4 3-3 3-2 3-1 1-1 1-2 1-3 1-4 2-1 2-2 2-4 4-1"))
  tab.click("Go hiking")
  expect text(tab, ".eyebrow") == "Hike 2, leg 3 of 4"
  expect text(tab, "#finished") == "Hikes finished: 2"
  tab.click("Leg 4, 3 of 3 stars")
  expect text(tab, "[aria-current]") == "Leg 4" and text(tab, "#par") == "Best 5 · Par 5"
  tab.visit("/?hike=3")
  expect text(tab, ".eyebrow") == "Hike 3, leg 1 of 4"
}

test "with every hike finished, Go hiking opens the first" {
  set_time_limit(120s)
  tab = open_tab("/")
  store_entries(tab, won(List.filled_by(39_996, i => "{i / 4 + 1}-{i % 4 + 1}").join(" ")))
  tab.click("Go hiking")
  expect text(tab, ".eyebrow") == "Hike 1, leg 1 of 4"
  expect text(tab, "#finished") == "Hikes finished: 9999"
}

test "two tabs add to the same results, though their campsites share a name" {
  set_time_limit(120s)
  ((first, one), (second, other)) = (open_leg(3, 2), open_leg(4, 1))
  expect one.name == other.name
  play_plan(first, one)
  expect text(second, "#par") == "Par 2"
  win_in(second, other, 4)
  first.reload()
  expect text(first, "#par") == "Best 3 · Par 3" and leg_stars(first) == [0, 3, 0, 0]
  expect text(second, "#par") == "Best 4 · Par 2" and leg_stars(second) == [2, 0, 0, 0]
}

test "a damaged or impossible result counts as none, and costs no other" {
  set_time_limit(120s)
  damage = each(
    `"7-1":{"best":1,"is_helped":false}`,
    `"7-1":{"best":2.5,"is_helped":false}`,
    `"7-1":{"best":2,"is_helped":"soup"}`,
    `"7-1":{"best":2}`,
    `"7-1":"soup"`,
    `"7-5":{"best":9,"is_helped":false}`,
  )
  tab = open_tab("/")
  store_entries(tab, [damage] + won("7-2 7-3 7-4 0-1 0-2 0-3 0-4"))
  tab.visit("/?hike=7")
  expect text(tab, ".eyebrow") == "Hike 7, leg 1 of 4" and text(tab, "#par") == "Par 2"
  expect leg_stars(tab) == [0, 2, 2, 3] and text(tab, "#finished") == "Hikes finished: 0"
  win_in(tab, leg_campsite(Leg(7, 1)), 3)
  tab.reload()
  expect leg_stars(tab) == [2, 2, 2, 3] and text(tab, "#finished") == "Hikes finished: 1"
}

test "the trail's results carry over, whatever becomes of the hikes'" {
  set_time_limit(120s)
  tab = open_tab("/")
  tab.store(:local, "logbook", `{"best":{"First Peg":1.5,"Give and Take":2}}`)
  tab.store(:local, "hikes", "soup")
  tab.reload()
  play(tab, "B10,2")
  expect text(tab, "#total") == "6 of 36 stars"
  tab.click("Go hiking")
  play_plan(tab, leg_campsite(Leg(1, 1)))
  tab.reload()
  expect text(tab, "#total") == "6 of 36 stars" and text(tab, "#hike-total") == "3 of 12 stars"
}

test "a helped leg stays marked through a reload, and earns two stars for par" {
  set_time_limit(120s)
  (tab, site) = open_leg(7, 3)
  accept_hint(tab)
  expect_peg_named(tab)
  expect tab.is_visible("Leg 3, 0 of 3 stars, helped")
  tab.click("Hint")
  expect tab.count(css("#hinted-hole")) == 1

  tab.reload()
  play_plan(tab, site)
  expect text(tab, "#status") == "Supper is served! That took 4 moves with a hint, right on par."
  expect tab.count(css(".award .earned")) == 2 and text(tab, "#par") == "Best 4 · Par 4"
  tab.click("Restart")
  tab.click("Hint")
  expect_peg_named(tab)
  expect leg_stars(tab) == [0, 0, 2, 0] and helped_legs(tab) == [3]
  tab.click("Leg 4, 0 of 3 stars")
  tab.click("Hint")
  expect_warning(tab)
}

test "a worse win with a hint costs a leg neither its stars nor its best" {
  set_time_limit(120s)
  (tab, site) = open_leg(7, 1)
  for (moves, stars) in [(5, 1), (4, 2)] {
    win_in(tab, site, moves)
    expect tab.count(css(".award .earned")) == stars and leg_stars(tab) == [stars, 0, 0, 0]
    tab.click("Restart")
  }

  accept_hint(tab)
  win_in(tab, site, 5)
  expect text(tab, "#status") == "Supper is served! That took 5 moves with a hint, and par is 2."
  expect tab.count(css(".award .earned")) == 1 and leg_stars(tab) == [2, 0, 0, 0]
  expect text(tab, "#par") == "Best 4 · Par 2"
}

test "a hint in one tab costs the star in another, unless that has earned it already" {
  set_time_limit(120s)
  ((asker, site), (solver, _)) = (open_leg(7, 1), open_leg(7, 1))
  asker.press("h")
  wait(500ms)
  is_hint_first = each(true, false)
  if is_hint_first { asker.press("h") }
  play_plan(solver, site)
  if not is_hint_first { asker.press("h") }
  expect_peg_named(asker)
  for tab in [asker, solver] {
    expect leg_stars(tab)[0] == if is_hint_first { 2 } else { 3 }
    expect helped_legs(tab).size == if is_hint_first { 1 } else { 0 }
  }
}

test "a hint or a win goes by what another tab has saved, even before this one has heard of it" {
  set_time_limit(120s)
  (tab, site) = open_leg(7, 1)
  tab.press("h")
  wait(500ms)
  if each(true, false) {
    tab.store(:local, "hikes", `{"legs":{"7-1":{"best":2,"is_helped":false}}}`, is_heard: false)
    tab.press("h")
    expect leg_stars(tab) == [3, 0, 0, 0] and helped_legs(tab) == []
  } else {
    tab.store(:local, "hikes", `{"legs":{"7-1":{"is_helped":true}}}`, is_heard: false)
    play_plan(tab, site)
    expect tab.count(css(".award .earned")) == 2 and leg_stars(tab) == [2, 0, 0, 0]
  }
}

test "a mark outlasts damage to its leg's best, and a browser that's full" {
  set_time_limit(120s)
  (tab, site) = open_leg(7, 1)
  if each(true, false) {
    store_entries(tab, ["\"7-1\":\{\"best\":{each("1", "2.5")},\"is_helped\":true}"])
  } else {
    tab.set_storage_full(true)
    accept_hint(tab)
    if each(true, false) { tab.set_storage_full(false) }
  }

  expect text(tab, "#par") == "Par 2" and helped_legs(tab) == [1]
  play_plan(tab, site)
  expect tab.count(css(".award .earned")) == 2 and leg_stars(tab) == [2, 0, 0, 0]
}
