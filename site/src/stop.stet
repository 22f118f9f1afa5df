// Which campsite is meant: one on the trail, counted from 1, or a wild one.
import ./campsite { Campsite }
import ./trail { campsites }
import ./wild { wild_campsite }

pub type Stop = trail(number: Int) | wild(number: Int)

// The numbers that a random campsite can have.
const random_sites = 100_000
type Draw = Int where 0 <= it < random_sites

pub fn draw() -> Draw { Random.below(random_sites) }

spec fn exists(stop: Stop) -> Bool {
  match stop {
    :trail(number) => 1 <= number <= campsites.size
    :wild(number) => number >= 0
  }
}

// Reads the values of `?site=` and `?wild=`.
pub fn Stop.parse(site: Str?, wild: Str?) -> Stop? {
  claim if result is some(stop) { exists(stop) }

  if wild?.to_int() is some(number) and number >= 0 { return :wild(number) }
  number = try site?.to_int()
  if 1 <= number <= campsites.size { :trail(number) } else { none }
}

pub fn Stop.number(self) -> Int {
  match self {
    :trail(number) | :wild(number) => number
  }
}

pub fn Stop.address(self) -> Href {
  match self {
    :trail(number) => "?site={number}"
    :wild(number) => "?wild={number}"
  }
}

pub fn Stop.label(self) -> Text {
  match self {
    :trail(number) => "Campsite {number} of {campsites.size}"
    :wild(number) => "Wild campsite {number}"
  }
}

pub fn Stop.campsite(self) -> Campsite {
  match self {
    :trail(number) => campsites[number - 1]
    :wild(number) => wild_campsite(number)
  }
}

// The trail's end leads into the wild. A number of eight digits may be a date, so it leads to the
// random campsite that was `drawn`.
pub fn Stop.next(self, drawn: Draw) -> Stop {
  claim if exists(self) { exists(result) and result != self }

  // It never gives away the campsite of any night, from the year 1000 on.
  claim if result is :wild(number) { not (1000_01_01 <= number <= 9999_12_31) }

  match self {
    :trail(number) if number < campsites.size => :trail(number + 1)
    :trail(_) => :wild(1)
    :wild(10_000_000..=99_999_999) => :wild(drawn)
    :wild(number) => :wild(number.checked_add(1) else 1)
  }
}

pub proof fn numbers_read_back(number: Int) {
  claim if exists(:trail(number)) { Stop.parse("{number}", none) == some(:trail(number)) }
  claim if exists(:wild(number)) { Stop.parse(none, "{number}") == some(:wild(number)) }
}

expect Stop.parse("12", none)?.next(5) == some(:wild(1))

expect [7, 2027_01_09, Int.max_value()].map(number => Stop.wild(number).next(5).number())
  == [8, 5, 1]

expect Stop.parse(each("0", "13", "x", ""), "-1") is none
