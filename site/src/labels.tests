import random
import test_tabs { BrowserTab, css, open_tab }
import ./player { carry, text }
import ./tags { tags_for }

fn expect_clear_labels(tab: BrowserTab) {
  board = tab.bounding_box(css("#board"))
  (labels, poles) = (tab.bounding_boxes(css(".share")), tab.bounding_boxes(css(".pole")))
  expect labels.size == poles.size
  for i, label in labels {
    expect not label.overlaps(poles[i])
    expect board.x <= label.x and label.x + label.width <= board.x + board.width
    expect board.y <= label.y and label.y + label.height <= board.y + board.height
  }
}

test "a knot's label doesn't hide the pole that it's near" with test_tabs {
  tab = open_tab("/?site=3")
  tab.set_reduced_motion(true)
  carry(tab, "5,2", "2,1")
  expect text(tab, ".share") == "63% | 13%"
  expect_clear_labels(tab)
}

test "labels stay clear as pegs are carried about, on a desktop and on a phone" with test_tabs {
  set_time_limit(120s)
  tab = open_tab("/?site=4")
  (width, height) = each((1280, 800), (390, 800))
  tab.resize(width, height)
  tab.set_reduced_motion(true)
  for peg in 0..2 {
    tab.focus(css("#peg-{peg}"))
    for key in "up up up right right down right down right down left".split(' ') {
      tab.press(key)
      expect_clear_labels(tab)
    }

    tab.press("escape")
  }
}

// On a phone, a label is 59.8 by 28.6. A knot is 28 across with its outline, and a pole 58.
test "wherever a knot and its pole are, even off the board, the label has a clear spot near it" {
  pole_x = each(0.0, 45.0, 360.0, 720.0)
  for pole_y in -20..=620 by 8 {
    pole = Point(pole_x, F64(pole_y))
    for x in -75..=75 by 15 {
      for y in -40..=640 by 3 {
        knot = Point(pole_x + F64(x), F64(y))
        spot = label_spot(knot, pole, [])
        expect 29.9 <= spot.x <= 720.0 - 29.9 and 14.3 <= spot.y <= 600.0 - 14.3
        expect (spot.x - pole.x).abs() > 29.9 + 29.0 or (spot.y - pole.y).abs() > 14.3 + 29.0
        expect (spot.x - knot.x).abs() > 29.9 + 14.0 or (spot.y - knot.y).abs() > 14.3 + 14.0
        expect (spot.y - knot.y.clamp(0.0, 600.0)).abs() < 125.0
      }
    }
  }
}

// The pegs are in a column, which leaves a label the least room, and every knot is at or near one.
test "knots that are crowded onto pegs each show, and each has a clear spot for its label" {
  var rng = random.new(5)
  for _ in 0..2000 {
    (x, top) = (F64(60 + 60 * rng.below(11)), F64(60 + 60 * rng.below(5)))
    pegs = List.filled_by(1 + rng.below(5), i => Point(x, top + 60.0 * F64(i)))
    reach = 40.0 * rng.float()
    knots = List.filled_by(5, _ => {
      pegs[rng.below(pegs.size)].plus(
        Point(rng.float() - 0.5, rng.float() - 0.5).times(2.0 * reach)
      )
    })

    tags = tags_for(pegs, knots)
    shown = List.filled_by(5, i => tags.first_where(tag => Int(tag.mark) == i)?.at else knots[i])
    pole = Point(x, 600.0 * rng.float())
    for i, knot in knots {
      // A held peg's radius is 23.4, and its letter is within 12 of its middle.
      expect pegs.all(peg => peg.distance(shown[i]) > 23.4)
      spot = label_spot(knot, pole, tags)
      for center in tags.flat_map(tag => [tag.at, tag.peg]) {
        expect (spot.x - center.x).abs() > 29.9 + 14.0 or (spot.y - center.y).abs() > 14.3 + 14.0
      }
    }

    // A tag that's 20 from another knot leaves all but the very edge of its emblem clear.
    for tag in tags {
      expect shown.count(knot => knot.distance(tag.at) < 20.0) == 1
    }
  }
}
