import ./promise { is_as_hard_as_leg }
import ./wild { wild_campsite }
import ./model

// The slow model allows each move of the plan, and finds the start neither bunched up nor near won.
fn expect_usual_rules(site: Campsite) {
  for moves in 0..=site.plan.size {
    expect model.is_allowed(site, model.moved(site.pegs, site.plan[..moves]))
  }

  points = model.relaxed(site, site.pegs)
  for rope in model.ropes_at(site) { expect model.gap(points[rope.from], points[rope.to]) > 1.2 }
  expect model.misses(site, site.pegs).all(miss => miss > 0.6)
}

test "each leg of the first hundred hikes is exactly as hard as it promises" {
  set_time_limit(120s)
  leg = Leg(each(1..=100), each(1..=4))
  site = leg_campsite(leg)
  expect is_as_hard_as_leg(site, leg.number)
  expect_usual_rules(site)
}

test "any leg of any hike is exactly as hard as it promises" (leg: Leg) {
  set_time_limit(120s)
  site = leg_campsite(leg)
  expect is_as_hard_as_leg(site, leg.number)
  expect_usual_rules(site)
}

// The pegs alone tell these apart, so none differs from another by just its name or its wind.
test "no two legs of the first hundred hikes are the same puzzle, and none is from the wild" {
  set_time_limit(120s)
  legs = List.filled_by(400, i => leg_campsite(Leg(i / 4 + 1, i % 4 + 1)))
  sites = legs + List.filled_by(101, number => wild_campsite(number))
  expect Set.of(sites.map(site => (site.pegs, model.moved(site.pegs, site.plan)))).size == 501
}

test "each of the four steps uses at least three webs in the first hundred hikes" {
  set_time_limit(120s)
  number = each(1..=4)
  patterns = List.filled_by(100, i => leg_campsite(Leg(i + 1, number)).pattern)
  expect Set.of(patterns).size >= 3
}
