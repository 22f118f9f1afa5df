// That a marked knot can be seen though a peg is on top of it.
import random
import test_tabs { BoundingBox, BrowserTab, css, open_tab }
import ./campsite { Campsite }
import ./field { Hole, Move, all_holes }
import ./leg { Leg }
import ./marks { Mark }
import ./model
import ./player { carry, on_page, play, text }
import ./point { Point }
import ./stop { Stop }

fn middle(box: BoundingBox) -> Point { Point(box.x + box.width / 2.0, box.y + box.height / 2.0) }

// A disc in the knot's color, with an emblem after it, that's drawn over the pegs.
fn over_pegs(mark: Mark) -> Text { css(".peg ~ * circle[fill='{mark.color}']:has(+ svg)") }

// The knot shows on the peg or touching it, and neither it nor the peg's letter is covered.
fn expect_at_peg(tab: BrowserTab, mark: Mark, peg: Int) {
  expect tab.count(over_pegs(mark)) == 1
  (disc, wood) = (tab.bounding_box(over_pegs(mark)), tab.bounding_box(css("#peg-{peg} .wood")))
  letter = tab.bounding_box(css("#peg-{peg} text"))
  gap = middle(disc).distance(middle(wood)) - disc.width / 2.0
  expect letter.height / 2.0 < gap < wood.width / 2.0
  if tab.count(css(".share")) == 0 { return }
  for label in tab.bounding_boxes(css(".share")) {
    expect not label.overlaps(disc) and not label.overlaps(letter)
  }
}

test "a knot that starts under a peg can be seen, and the peg is lifted as usual" with test_tabs {
  set_time_limit(120s)
  (width, height) = each((1280, 800), (390, 844))
  tab = open_tab("/?hike=832&leg=4")
  tab.resize(width, height)
  tab.set_reduced_motion(true)
  expect_at_peg(tab, :sun, 0)
  expect text(tab, ".pole-gauge dd").starts_with("3.8 paces off") and text(tab, "#par") == "Par 5"
  tab.click("Peg A, column 6, row 3")
  expect text(tab, ".peg[aria-pressed=true]") == "A"
  expect_at_peg(tab, :sun, 0)
  labels = tab.bounding_boxes(css(".share"))
  expect not labels[1..].any(other => other.overlaps(labels[0]))
}

test "a knot that a peg is held over or put on shows as a tag, until it's uncovered"
    with test_tabs {
  set_time_limit(120s)
  tab = open_tab("/?site=2")
  tab.set_reduced_motion(true)
  carry(tab, "1,7", "5,2")
  expect_at_peg(tab, :sun, 2)
  tab.pointer_up()
  expect_at_peg(tab, :sun, 2)
  expect text(tab, ".pole-gauge dd").starts_with("1.7 paces off")
  play(tab, "C8,5")
  expect_at_peg(tab, :moon, 2)
  expect tab.count(over_pegs(:sun)) == 0
  expect text(tab, ".pole-gauge dd") == "1.0 paces off | 2.4 paces off"
}

// The marked knots whose centers are under a peg, each with that peg. A peg's radius is 0.325
// paces, and a fifth more while it's held.
fn covered(site: Campsite, pegs: [Hole], held: Int?) -> List<(Mark, Int)> {
  var found = List<(Mark, Int)>()
  for i, knot in model.marked_knots(site, pegs) {
    for peg, hole in pegs {
      radius = if held == peg { 0.39 } else { 0.325 }
      if model.gap(knot, (F64(hole.x), F64(hole.y))) < radius { found.push((Mark.all[i], peg)) }
    }
  }

  found
}

// Gives how many are covered.
fn expect_all_to_show(tab: BrowserTab, site: Campsite, pegs: [Hole], held: Int?) -> Int {
  found = covered(site, pegs, held)
  for (mark, peg) in found {
    expect_at_peg(tab, mark, peg)

    // Nor does it hide another knot's emblem, or get hidden by one.
    disc = tab.bounding_box(over_pegs(mark))
    for other in Mark.all[..site.marked.size].filter(it => it != mark) {
      drawn = tab.bounding_boxes(css("#board circle[fill='{other.color}']"))
      expect middle(drawn[drawn.size - 1]).distance(middle(disc)) > 0.75 * disc.width
    }
  }

  found.size
}

test "no peg hides a marked knot, however the pegs are bunched up, held or refused" with test_tabs {
  set_time_limit(120s)
  (place, seed, is_phone) = each(
    (Stop.trail(2), 2, false),
    (Stop.trail(8), 8, false),
    (Stop.trail(10), 10, true),
    (Stop.trail(12), 12, true),
    (Stop.hike(Leg(832, 4)), 832, true),
  )
  site = place.campsite()
  var rng = random.new(seed), pegs = copy site.pegs, most = 0
  tab = open_tab("/{place.address()}")
  tab.set_reduced_motion(true)
  if is_phone { tab.resize(390, 844) }
  for turn in 0..10 {
    // Of some moves at random, this one covers the most knots, or else comes nearest the middle.
    peg = turn % pegs.size
    holes = List.filled_by(40, _ => all_holes[rng.below(all_holes.size)])
    to = holes.min_by(to => {
      count = covered(site, model.moved(pegs, [Move { peg, to }]), peg).size
      (to == pegs[peg], -count, (to.x - 5).abs() + (to.y - 4).abs())
    }) else panic("there are holes")

    layout = model.moved(pegs, [Move { peg, to }])
    carry(tab, on_page(pegs[peg]), on_page(to))
    most = max(most, expect_all_to_show(tab, site, layout, peg))
    tab.pointer_up()
    if model.is_allowed(site, layout) { pegs = layout }
    _ = expect_all_to_show(tab, site, pegs, none)
  }

  expect most > 1
}
