// Which campsite is meant: one on the trail, counted from 1, a leg of a hike, or a wild one.
import ./campsite { Campsite }
import ./hike { leg_campsite }
import ./leg { HikeNumber, Leg, LegNumber, leg_count }
import ./trail { campsites }
import ./wild { wild_campsite }

pub type Stop = trail(number: Int) | hike(Leg) | wild(number: Int)

// The numbers that a random campsite can have.
const random_sites = 100_000
type Draw = Int where 0 <= it < random_sites

pub fn draw() -> Draw { Random.below(random_sites) }

spec fn exists(stop: Stop) -> Bool {
  match stop {
    :trail(number) => 1 <= number <= campsites.size
    :hike(_) => true
    :wild(number) => number >= 0
  }
}

// Reads the values of `?site=` and `?wild=`.
pub fn Stop.parse(site: Str?, wild: Str?) -> Stop? {
  claim if result is some(stop) { exists(stop) }

  if wild?.to_int() is some(number) and number >= 0 { return :wild(number) }
  number = try site?.to_int()
  if 1 <= number <= campsites.size { :trail(number) } else { none }
}

// An address asks for one campsite, or for wherever the player has got to on a hike.
pub type Request = exactly(Stop) | resume(hike: HikeNumber)

// Reads the values of `?site=`, `?wild=`, `?hike=` and `?leg=`.
pub fn Request.parse(site: Str?, wild: Str?, hike: Str?, leg: Str?) -> Request? {
  claim if result is some(:exactly(stop)) { exists(stop) }

  // No hike ever changes what a good `site` or `wild` opens.
  claim if Stop.parse(site, wild) is some(stop) { result == some(:exactly(stop)) }

  if Stop.parse(site, wild) is some(stop) { return :exactly(stop) }
  hike_number = try HikeNumber.of(try hike?.to_int())
  if leg?.to_int() is some(number) and LegNumber.of(number) is some(leg_number) {
    return :exactly(:hike(Leg(hike_number, leg_number)))
  }

  :resume(hike_number)
}

pub fn Stop.number(self) -> Int {
  match self {
    :trail(number) | :wild(number) => number
    :hike(leg) => leg.hike
  }
}

pub fn Stop.address(self) -> Href {
  match self {
    :trail(number) => "?site={number}"
    :hike(leg) => "?hike={leg.hike}&leg={leg.number}"
    :wild(number) => "?wild={number}"
  }
}

pub fn Stop.label(self) -> Text {
  match self {
    :trail(number) => "Campsite {number} of {campsites.size}"
    :hike(leg) => "Hike {leg.hike}, leg {leg.number} of {leg_count}"
    :wild(number) => "Wild campsite {number}"
  }
}

pub fn Stop.campsite(self) -> Campsite {
  match self {
    :trail(number) => campsites[number - 1]
    :hike(leg) => leg_campsite(leg)
    :wild(number) => wild_campsite(number)
  }
}

// The trail's end leads to the first hike. A wild number of eight digits may be a date, so it leads
// to the random campsite that was `drawn`.
pub fn Stop.next(self, drawn: Draw) -> Stop {
  claim if exists(self) { exists(result) and result != self }

  // It never gives away the campsite of any night, from the year 1000 on.
  claim if result is :wild(number) { not (1000_01_01 <= number <= 9999_12_31) }

  match self {
    :trail(number) if number < campsites.size => :trail(number + 1)
    :trail(_) => :hike(Leg(1, 1))
    :hike(leg) => :hike(leg.next())
    :wild(10_000_000..=99_999_999) => :wild(drawn)
    :wild(number) => :wild(number.checked_add(1) else 1)
  }
}

pub proof fn numbers_read_back(number: Int) {
  claim if exists(:trail(number)) { Stop.parse("{number}", none) == some(:trail(number)) }
  claim if exists(:wild(number)) { Stop.parse(none, "{number}") == some(:wild(number)) }
}

pub proof fn legs_read_back(leg: Leg) {
  claim Request.parse(none, none, "{leg.hike}", "{leg.number}") == some(:exactly(:hike(leg)))
}

expect Stop.parse("12", none)?.next(5) == some(:hike(Leg(1, 1)))

expect [7, 2027_01_09, Int.max_value()].map(number => Stop.wild(number).next(5).number())
  == [8, 5, 1]

expect Stop.parse(each("0", "13", "x", ""), "-1") is none
expect Request.parse(none, none, each("0", "10000", "-7", "7.0", "x", ""), "2") is none
expect Request.parse("13", "x", "9999", each("0", "5", "x", "")) == some(:resume(9999))
