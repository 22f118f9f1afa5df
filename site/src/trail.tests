import ./pitch { Pitch }

test "every campsite makes a puzzle" {
  expect campsites[each(0..campsites.size)].puzzle() is not none
}

// A slow model, which puts each knot at its average over and over until nothing moves.
fn relaxed(pitch: Pitch, pegs: [Hole]) -> List<(F64, F64)> {
  var points = pegs.map(hole => (F64(hole.x), F64(hole.y)))
  points.grow_by(pitch.web.ties.size - pegs.size, (0.0, 0.0))
  for _ in 0..120 {
    for knot in pegs.size..points.size {
      var x = 0.0, y = 0.0, count = 0.0
      for rope in pitch.web.ropes {
        if rope.from != knot and rope.to != knot { continue }
        x += points[rope.from + rope.to - knot].0
        y += points[rope.from + rope.to - knot].1
        count += 1.0
      }

      points[knot] = (x / count + F64(pitch.wind.x) / 10.0, y / count + F64(pitch.wind.y) / 10.0)
    }
  }

  points
}

fn gap(a: (F64, F64), b: (F64, F64)) -> F64 { (a.0 - b.0).hypot(a.1 - b.1) }

test "shapes and refusals match a slow model" (site: u8, steps: [(u8, i8, i8); 6]) {
  var pitch = campsites[Int(site) % campsites.size].pitch() else panic("it keeps the rules")
  for (choice, east, south) in steps {
    peg = Int(choice) % pitch.pegs.size
    var pegs = copy pitch.pegs
    pegs[peg] = pegs[peg].shifted(east % 4, south % 4)
    points = relaxed(pitch, pegs)
    strained = pitch.web.ropes.filter(
      rope => gap(points[rope.from], points[rope.to]) > F64(rope.limit) / 10.0 + 1e-9
    )

    refusal = pitch.make(Move { peg, to: pegs[peg] })
    if Set.of(pegs).size < pegs.size {
      expect refusal is some(:occupied(_))
    } else if not strained.is_empty() {
      expect refusal == some(:overstrained(strained))
    } else {
      expect refusal is none
      pace = F64(pitch.shape.tenth * 10)
      for i, point in points {
        expect gap(point, (F64(pitch.shape.xs[i]) / pace, F64(pitch.shape.ys[i]) / pace)) < 1e-9
      }
    }
  }
}

test "no move on the trail is too large for the arithmetic" {
  pitch = campsites[each(0..campsites.size)].pitch() else panic("it keeps the rules")

  // Nothing is ever 100 paces from anything else, and distances get squared.
  far = 1000 * pitch.shape.tenth
  expect far.checked_mul(2 * far) is not none
}
