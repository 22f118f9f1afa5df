import ./campsite { pitch_of }
import ./field { columns, rows }
import ./kits { Kit, kits, leg_kits }
import ./marks { Mark }
import ./web { Web }

const all_kits: List<Kit> = kits + leg_kits.flat_map(choices => choices)

// Every web on the trail, on a hike or in the wild, with the strongest wind that it can meet.
fn each_web() -> (Web, Int) {
  if each(true, false) { return (all_kits[each(0..all_kits.size)].web(), 2) }
  site = campsites[each(0..campsites.size)]
  web = pitch_of(site).web
  (web, max(2, max(site.wind.x.abs(), site.wind.y.abs())))
}

test "every campsite makes a puzzle" {
  expect campsites[each(0..campsites.size)].puzzle() is not none
}

test "no move is too large for the arithmetic" {
  (web, _) = each_web()

  // Nothing is ever 100 paces from anything else, and distances get squared.
  far = 1000 * web.scale
  expect far.checked_mul(2 * far) is not none
}

test "no layout or wind puts a knot far enough away to overflow the arithmetic" {
  (web, gale) = each_web()

  // A knot's place is linear in the pegs', so it's furthest out when each is at an edge.
  for sides in 0..1 << web.peg_count {
    pegs =
      List.filled_by(web.peg_count, peg => ((sides >> peg) & 1) * 10 * (max(columns, rows) - 1))
    for wind in [-gale, gale] {
      expect web.settle(pegs, wind).all(place => place.abs() < 350 * web.scale)
    }
  }
}

test "each campsite has a name of its own to save its result under, and an emblem for each mark" {
  expect Set.of(campsites.map(site => site.name)).size == campsites.size
  expect campsites.all(site => Set.of(site.marked).size == site.marked.size <= Mark.all.size)
  expect all_kits.all(kit => kit.marks <= Mark.all.size)
}
