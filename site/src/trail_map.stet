// The way to every other campsite.
import icons { Icon }
import locale
import router
import time
import ./game
import ./hike_log
import ./leg { HikeNumber, leg_count, legs_of }
import ./logbook
import ./stars { Stars }
import ./stop { Stop, draw }
import ./trail { campsites }

pub view TrailMap() {
  <nav aria-label="Campsites">
    if game.stop is :hike(leg) { <HikeMap hike={leg.hike}/> }
    <h3>
      "The trail" <span id="total">"{logbook.total_stars} of {3 * campsites.size} stars"</span>
    </h3>
    <ul>
      for i, site in campsites key i {
        <Signpost
          place={:trail(i + 1)}
          title="{i + 1}"
          name={site.name}
          stars={logbook.stars_at(site)}
        />
      }
    </ul>
    <div class="pair">
      <button on.click={router.push(Stop.hike(hike_log.trailhead()).address())}>
        <Icon name={icons.footprints}/>"Go hiking"
      </button>
      <span id="finished">"Hikes finished: {hike_log.finished_count}"</span>
    </div>
    <div class="pair">
      <button on.click={router.push(tonight().address())}>
        <Icon name={icons.moon_star}/>"Tonight's site"
      </button>
      <button on.click={router.push(Stop.wild(draw()).address())}>
        <Icon name={icons.dices}/>"Random site"
      </button>
    </div>
  </nav>
}

view HikeMap(hike: HikeNumber) {
  legs = legs_of(hike)
  stars = legs.sum(leg => hike_log.stars_at(leg))

  <h3>"Hike {hike}" <span id="hike-total">"{stars} of {3 * leg_count} stars"</span></h3>
  <ul class="legs">
    for leg in legs key leg.number {
      <Signpost
        place={:hike(leg)}
        title="Leg {leg.number}"
        stars={hike_log.stars_at(leg)}
        is_helped={hike_log.is_helped(leg)}
      />
    }
  </ul>
}

// A link to a campsite, with the result there. A leg has no `name` here, since finding that would
// mean making the leg.
view Signpost(place: Stop, title: Str, stars: Int, name: Str? = none, is_helped: Bool = false) {
  full_title = if name is some(words) { "{title}. {words}" } else { "{title}" }
  mark = if is_helped { ", helped" } else { "" }

  <li>
    <a
      href={place.address()}
      aria-label="{full_title}, {stars} of 3 stars{mark}"
      aria-current={if game.stop == place { "page" }}
      data-tip={name}
    >
      {title}
      <small>
        <Stars count={stars}/>
        if is_helped { <span class="helped">"helped"</span> }
      </small>
    </a>
  </li>
}

// Everyone gets the same wild campsite on the same date.
fn tonight() -> Stop {
  today = locale.local_date(Clock.now()) else time.date(Clock.now())
  :wild(Int(today.year) * 10_000 + Int(today.month) * 100 + today.day)
}
