// Addresses are sent to friends, so what each one opens must never change. Both sides of a test
// that makes a campsite twice come from one build, so these answers are written down.
//
// If one fails, don't copy in the new answer. Undo the change to the generator, kit or pattern.
import codec
import sha256
import test_tabs { open_tab }
import ./campsite { puzzle_of }
import ./kits { kits }
import ./player { is_peg_in, on_page, play_plan, text }
import ./words { letter }

// Everything that makes one puzzle differ from another. A tip may be reworded, so it's left out.
// These holes are the rules' own, which count from 0.
fn summary(stop: Stop) -> Text {
  site = stop.campsite()
  puzzle = puzzle_of(site)
  start = puzzle.start
  pegs = start.pegs.map(hole => "{hole.x},{hole.y}").join(" ")
  plan = puzzle.plan.map(move => "{letter(move.peg)}{move.to.x},{move.to.y}").join(" ")
  marks = puzzle.marked.map(knot => "{knot}").join(" ")
  ropes = start.web.ropes.map(rope => "{rope.from}-{rope.to}:{rope.limit}").join(" ")
  """
    {site.name}; wind {start.wind.x},{start.wind.y}; pegs {pegs}; plan {plan}; marks {marks}
    {ropes}
    """
}

fn fingerprint(stops: [Stop]) -> Text {
  codec.hex(sha256.sha256(stops.map(stop => summary(stop)).join("\n"))[..8])
}

test "a wild campsite is the one that its number has always given" {
  expect summary(:wild(0)) == """
    Cricket Hollow; wind -1,-1; pegs 4,0 10,3 6,5 4,6 0,3; plan C7,8 D3,8; marks 6 9 7
    0-5:39 1-6:39 2-7:39 3-8:39 4-9:39 5-6:32 6-7:32 7-8:32 8-9:32 9-5:32
    """
  expect summary(:wild(99_999)) == """
    Badger Common; wind 0,0; pegs 2,5 9,3 6,8 1,7; plan A2,1 C9,7; marks 6 5
    0-4:29 1-5:29 2-6:29 3-7:29 4-8:29 5-8:29 6-8:29 7-8:29
    """
  expect summary(:wild(2027_03_01)) == """
    Clover Hollow; wind -1,-1; pegs 4,0 9,4 0,5; plan B9,8 A6,0; marks 5 3
    0-3:40 1-4:40 2-5:40 3-6:40 4-6:40 5-6:40
    """
  expect summary(:wild(Int.max_value())) == """
    Willow Meadow; wind 0,2; pegs 1,0 10,1 10,6 2,7; plan C9,8 D0,8; marks 4 5 7
    0-4:50 1-5:50 2-6:50 3-7:50 4-5:35 5-6:35 6-7:35 7-4:35
    """
}

test "the first thousand wild campsites are what they've always been, and use every kit" {
  set_time_limit(120s)
  stops = List.filled_by(1000, number => Stop.wild(number))
  expect fingerprint(stops) == "973f64318cda7f4c"

  webs = stops.map(stop => stop.campsite().pitch()?.web)
  expect kits.all(kit => webs.has(kit.web()))
}

test "a leg is the one that its address has always given" {
  expect summary(:hike(Leg(1, 1))) == """
    Bramble Glade; wind 0,2; pegs 2,0 8,2 10,7 1,8; plan B9,0 C8,6; marks 6 5
    0-4:32 1-5:32 2-6:32 3-7:32 4-8:30 5-8:30 6-8:30 7-8:30
    """
  expect summary(:hike(Leg(7, 3))) == """
    Thistle Hollow; wind 0,2; pegs 0,0 6,0 6,8 0,3; plan D0,6 A1,2 C9,7 B9,2; marks 7 6 5 4
    0-4:40 1-5:40 2-6:40 3-7:40 4-5:30 5-6:30 6-7:30 7-4:30
    """
  expect summary(:hike(Leg(9999, 4))) == """
    Thistle Hollow; wind 0,0; pegs 0,3 7,0 8,6 0,2; plan A1,0 D0,6 B10,0 C10,7 A1,2; marks 6 5 4 7
    0-4:25 1-5:25 2-6:25 3-7:25 4-8:32 7-8:32 5-9:32 6-9:32 8-9:32
    """
}

// This also shows that the search for every leg comes to an end.
test "every leg of every hike is what it has always been" {
  set_time_limit(120s)
  pins = [
    "71a062e125b12637", "c0fb8adc06f1f539", "50322ccfe872f65a", "5ce59e1123f8721b",
    "c41f572b24856bfe", "1ef825297ea0c945", "149a05a6d6747d1d", "be2acc62e8d31c74",
    "ce012be0184d4369",
  ]
  part = each(0..9)
  stops = List.filled_by(4444, i => Stop.hike(Leg(1111 * part + i / 4 + 1, i % 4 + 1)))
  expect fingerprint(stops) == pins[part]
}

// A best result is saved under its campsite's name, so that would be lost by a new name, and made
// untrue by a new puzzle.
test "each campsite on the trail is the one that its number has always given" {
  expect List.filled_by(12, i => fingerprint([:trail(i + 1)])) == [
    "9129e3fea7d99e5c", "316072104569169b", "66400f14b375d129", "97d5c487d72458c8",
    "3f7faf06c3de7baa", "3caa162c18ef091d", "c123bd2a1bcb957f", "c14cb4d47e08764a",
    "7db49c18dc370010", "e706b171807ebda4", "b46b9625f5a3593e", "64d0f26cd0ab34e2",
  ]
}

// The tests above run as native code, and the page runs as JavaScript, whose numbers differ.
test "the page makes the same wild campsites and legs as native code does" with test_tabs {
  set_time_limit(120s)
  place = each(
    Stop.wild(0),
    :wild(2027_03_01),
    :wild(Int.max_value()),
    :hike(Leg(5983, 3)),
    :hike(Leg(199, 4)),
  )
  site = place.campsite()
  tab = open_tab("/{place.address()}")
  expect text(tab, "h2") == site.name
  for peg, hole in site.pegs { expect is_peg_in(tab, letter(peg), on_page(hole)) }
  play_plan(tab, site)
  expect text(tab, "#status").ends_with("right on par.")
}
