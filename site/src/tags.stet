// A marked knot that's under a peg is drawn again, as a tag on that peg's rim.
import ./marks { Mark }
import ./pegs { peg_reach }
import ./point { Point }
import ./rigging { KnotFace, knot_radius }

pub data Tag { key mark: Mark, peg: Point, at: Point }

// A tag that's this far from a peg's middle overlaps its rim, and leaves its letter clear. Two that
// are this far apart just touch.
const spacing = 2.0 * (knot_radius + 1.0)

const rim: List<Point> = List.filled_by(72, i => {
  angle = F64(5 * i).to_radians()
  Point(angle.cos(), angle.sin()).times(spacing)
})

// A tag goes as near its knot as it can without touching another tag, or a knot that can be seen.
// If there's no such spot, it takes the one with the most room.
pub fn tags_for(pegs: [Point], marked: [Point]) -> List<Tag> {
  var tags = List<Tag>(), taken = marked.filter(knot => peg_over(pegs, knot) is none)
  for i, knot in marked {
    peg = peg_over(pegs, knot) else continue
    at = rim
        .map(offset => peg.plus(offset))
        .min_by(spot => (-room_at(spot, taken), spot.distance(knot)))
      else panic("the rim has spots")
    taken.push(at)
    tags.push(Tag { mark: Mark.all[i], peg, at })
  }

  tags
}

fn peg_over(pegs: [Point], knot: Point) -> Point? {
  pegs.first_where(peg => peg.distance(knot) <= peg_reach)
}

fn room_at(spot: Point, taken: [Point]) -> F64 {
  var room = spacing
  for other in taken { room = min(room, spot.distance(other)) }
  room
}

pub view Tags(tags: [Tag]) {
  for tag in tags {
    <g class="tag" transform="translate({tag.at.svg()})" pointer-events="none">
      <KnotFace mark={tag.mark}/>
    </g>
  }
}
