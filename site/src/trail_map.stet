// The way to every other campsite.
import icons { Icon }
import locale
import router
import time
import ./game
import ./logbook
import ./stars { Stars }
import ./stop { Stop, draw }
import ./trail { campsites }

pub view TrailMap() {
  <nav aria-label="Campsites">
    <h3>
      "The trail" <span id="total">"{logbook.total_stars} of {3 * campsites.size} stars"</span>
    </h3>
    <ul>
      for number in 1..=campsites.size { <li><Signpost number={number}/></li> }
    </ul>
    <div class="wild">
      <button on.click={router.push(tonight().address())}>
        <Icon name={icons.moon_star}/>"Tonight's site"
      </button>
      <button on.click={router.push(Stop.wild(draw()).address())}>
        <Icon name={icons.dices}/>"Random site"
      </button>
    </div>
  </nav>
}

view Signpost(number: Int) {
  place = Stop.trail(number)
  site = place.campsite()

  <a
    href={place.address()}
    aria-label="{number}. {site.name}, {logbook.stars_at(site)} of 3 stars"
    aria-current={if game.stop == place { "page" }}
    data-tip={site.name}
  >
    "{number}"
    <small><Stars count={logbook.stars_at(site)}/></small>
  </a>
}

// Everyone gets the same wild campsite on the same date.
fn tonight() -> Stop {
  today = locale.local_date(Clock.now()) else time.date(Clock.now())
  :wild(Int(today.year) * 10_000 + Int(today.month) * 100 + today.day)
}
