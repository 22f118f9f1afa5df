// The way to every other campsite.
import icons { Icon }
import locale
import router
import time
import ./game
import ./hike_log
import ./leg { HikeNumber, Leg, leg_count, legs_of }
import ./logbook
import ./stars { Stars }
import ./stop { Stop, draw }
import ./trail { campsites }

pub view TrailMap() {
  <nav aria-label="Campsites">
    if game.stop is :hike(leg) { <HikeMap hike={leg.hike}/> }
    <h3>
      "The trail" <span id="total">"{logbook.total_stars} of {3 * campsites.size} stars"</span>
    </h3>
    <ul>
      for number in 1..=campsites.size { <li><Signpost number={number}/></li> }
    </ul>
    <div class="pair">
      <button on.click={router.push(Stop.hike(hike_log.trailhead()).address())}>
        <Icon name={icons.footprints}/>"Go hiking"
      </button>
      <span id="finished">"Hikes finished: {hike_log.finished_count}"</span>
    </div>
    <div class="pair">
      <button on.click={router.push(tonight().address())}>
        <Icon name={icons.moon_star}/>"Tonight's site"
      </button>
      <button on.click={router.push(Stop.wild(draw()).address())}>
        <Icon name={icons.dices}/>"Random site"
      </button>
    </div>
  </nav>
}

view Signpost(number: Int) {
  place = Stop.trail(number)
  site = place.campsite()

  <a
    href={place.address()}
    aria-label="{number}. {site.name}, {logbook.stars_at(site)} of 3 stars"
    aria-current={if game.stop == place { "page" }}
    data-tip={site.name}
  >
    "{number}"
    <small><Stars count={logbook.stars_at(site)}/></small>
  </a>
}

view HikeMap(hike: HikeNumber) {
  legs = legs_of(hike)
  stars = legs.sum(leg => hike_log.stars_at(leg))

  <h3>"Hike {hike}" <span id="hike-total">"{stars} of {3 * leg_count} stars"</span></h3>
  <ul class="legs">
    for leg in legs key leg.number { <li><Waymark leg={leg}/></li> }
  </ul>
}

view Waymark(leg: Leg) {
  place = Stop.hike(leg)
  mark = if hike_log.is_helped(leg) { ", helped" } else { "" }

  <a
    href={place.address()}
    aria-label="Leg {leg.number}, {hike_log.stars_at(leg)} of 3 stars{mark}"
    aria-current={if game.stop == place { "page" }}
  >
    "Leg {leg.number}"
    <small>
      <Stars count={hike_log.stars_at(leg)}/>
      if hike_log.is_helped(leg) { <span class="helped">"helped"</span> }
    </small>
  </a>
}

// Everyone gets the same wild campsite on the same date.
fn tonight() -> Stop {
  today = locale.local_date(Clock.now()) else time.date(Clock.now())
  :wild(Int(today.year) * 10_000 + Int(today.month) * 100 + today.day)
}
