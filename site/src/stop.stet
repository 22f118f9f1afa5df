// Which campsite is meant: one on the trail, counted from 1, a leg of a hike, or a wild one.
import ./campsite { Campsite }
import ./hike { leg_campsite }
import ./leg { HikeNumber, Leg, LegNumber, leg_count }
import ./trail { campsites }
import ./wild { wild_campsite }

pub type Stop = trail(number: Int) | hike(Leg) | wild(number: Int)

// The numbers that a random campsite can have.
const random_sites = 100_000
type Draw = Int where 0 <= it < random_sites

pub fn draw() -> Draw { Random.below(random_sites) }

spec fn exists(stop: Stop) -> Bool {
  match stop {
    :trail(number) => 1 <= number <= campsites.size
    :hike(_) => true
    :wild(number) => number >= 0
  }
}

// An address asks for one campsite, or for wherever the player has got to on a hike.
pub type Request = exactly(Stop) | resume(hike: HikeNumber)

// Reads the values of `?site=`, `?wild=`, `?hike=` and `?leg=`.
pub fn Request.parse(site: Str?, wild: Str?, hike: Str?, leg: Str?) -> Request? {
  claim if result is some(:exactly(stop)) { exists(stop) }

  // A good `wild` comes first, and then a good `site`. No hike ever changes what those open.
  claim if wild?.to_int() is some(number) and exists(:wild(number)) {
    result == some(:exactly(:wild(number)))
  } else if site?.to_int() is some(number) and exists(:trail(number)) {
    result == some(:exactly(:trail(number)))
  }

  if wild?.to_int() is some(number) and number >= 0 { return :exactly(:wild(number)) }
  if site?.to_int() is some(number) and 1 <= number <= campsites.size {
    return :exactly(:trail(number))
  }

  hike_number = try HikeNumber.of(try hike?.to_int())
  if leg?.to_int() is some(number) and LegNumber.of(number) is some(leg_number) {
    return :exactly(:hike(Leg(hike_number, leg_number)))
  }

  :resume(hike_number)
}

pub fn Stop.address(self) -> Href {
  match self {
    :trail(number) => "?site={number}"
    :hike(leg) => "?hike={leg.hike}&leg={leg.number}"
    :wild(number) => "?wild={number}"
  }
}

pub fn Stop.label(self) -> Text {
  match self {
    :trail(number) => "Campsite {number} of {campsites.size}"
    :hike(leg) => "Hike {leg.hike}, leg {leg.number} of {leg_count}"
    :wild(number) => "Wild campsite {number}"
  }
}

pub fn Stop.campsite(self) -> Campsite {
  match self {
    :trail(number) => campsites[number - 1]
    :hike(leg) => leg_campsite(leg)
    :wild(number) => wild_campsite(number)
  }
}

// The trail's end leads to the first hike. A wild number of eight digits may be a date, so it leads
// to the random campsite that was `drawn`.
pub fn Stop.next(self, drawn: Draw) -> Stop {
  claim if exists(self) { exists(result) and result != self }

  // It never gives away the campsite of any night, from the year 1000 on.
  claim if result is :wild(number) { not (1000_01_01 <= number <= 9999_12_31) }

  match self {
    :trail(number) if number < campsites.size => :trail(number + 1)
    :trail(_) => :hike(Leg(1, 1))
    :hike(leg) => :hike(leg.next())
    :wild(10_000_000..=99_999_999) => :wild(drawn)
    :wild(number) => :wild(number.checked_add(1) else 1)
  }
}

pub proof fn numbers_read_back(number: Int) {
  claim if exists(:trail(number)) {
    Request.parse("{number}", none, none, none) == some(:exactly(:trail(number)))
  }

  claim if exists(:wild(number)) {
    Request.parse(none, "{number}", none, none) == some(:exactly(:wild(number)))
  }
}

pub proof fn legs_read_back(leg: Leg) {
  claim Request.parse(none, none, "{leg.hike}", "{leg.number}") == some(:exactly(:hike(leg)))
}

expect Request.parse("12", none, none, none) is some(:exactly(last))
  and last.next(5) == :hike(Leg(1, 1))

expect [7, 2027_01_09, Int.max_value()].map(number => Stop.wild(number).next(5))
  == [Stop.wild(8), :wild(5), :wild(1)]

expect Request.parse(each("0", "13", "x", ""), "-1", none, none) is none
expect Request.parse(none, none, each("0", "10000", "-7", "7.0", "x", ""), "2") is none
expect Request.parse("13", "x", "9999", each("0", "5", "x", "")) == some(:resume(9999))
