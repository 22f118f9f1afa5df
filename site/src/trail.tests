import ./field { columns, rows }
import ./marks { Mark }

test "every campsite makes a puzzle" {
  expect campsites[each(0..campsites.size)].puzzle() is not none
}

test "no move on the trail is too large for the arithmetic" {
  pitch = campsites[each(0..campsites.size)].pitch() else panic("it keeps the rules")

  // Nothing is ever 100 paces from anything else, and distances get squared.
  far = 1000 * pitch.shape.tenth
  expect far.checked_mul(2 * far) is not none
}

// A wild campsite has one of these webs, and its own wind.
test "no layout or wind puts a knot so far away" {
  site = campsites[each(0..campsites.size)]
  web = (site.pitch() else panic("it keeps the rules")).web
  gale = max(2, max(site.wind.x.abs(), site.wind.y.abs()))

  // A knot's place is linear in the pegs', so it's furthest out when each is at an edge.
  for sides in 0..1 << web.peg_count {
    pegs =
      List.filled_by(web.peg_count, peg => ((sides >> peg) & 1) * 10 * (max(columns, rows) - 1))
    for wind in [-gale, gale] {
      expect web.settle(pegs, wind).all(place => place.abs() < 350 * web.scale)
    }
  }
}

test "each campsite has a name of its own to save its result under, and an emblem for each mark" {
  expect Set.of(campsites.map(site => site.name)).size == campsites.size
  expect campsites.all(site => Set.of(site.marked).size == site.marked.size <= Mark.all.size)
}
