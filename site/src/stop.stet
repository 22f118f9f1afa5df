// Which campsite is meant: one on the trail, counted from 1, or a wild one.
import ./campsite { Campsite }
import ./trail { campsites }
import ./wild { wild_campsite }

pub type Stop = trail(number: Int) | wild(number: Int)

spec fn exists(stop: Stop) -> Bool {
  match stop {
    :trail(number) => 1 <= number <= campsites.size
    :wild(number) => number >= 0
  }
}

// Reads the values of `?site=` and `?wild=`.
pub fn Stop.parse(site: Str?, wild: Str?) -> Stop? {
  claim if result is some(stop) { exists(stop) }

  if wild?.to_int() is some(number) and number >= 0 { return :wild(number) }
  number = try site?.to_int()
  if 1 <= number <= campsites.size { :trail(number) } else { none }
}

pub fn Stop.number(self) -> Int {
  match self {
    :trail(number) | :wild(number) => number
  }
}

pub fn Stop.address(self) -> Href {
  match self {
    :trail(number) => "?site={number}"
    :wild(number) => "?wild={number}"
  }
}

pub fn Stop.label(self) -> Text {
  match self {
    :trail(number) => "Campsite {number} of {campsites.size}"
    :wild(number) => "Wild campsite {number}"
  }
}

pub fn Stop.campsite(self) -> Campsite {
  match self {
    :trail(number) => campsites[number - 1]
    :wild(number) => wild_campsite(number)
  }
}

// The trail's end leads into the wild.
pub fn Stop.next(self) -> Stop {
  claim if exists(self) { exists(result) and result != self }

  // It never gives away the campsite of any night, from the year 1000 on.
  claim if result is :wild(number) { not (1000_01_01 <= number <= 9999_12_31) }

  match self {
    :trail(number) if number < campsites.size => :trail(number + 1)
    :trail(_) => :wild(1)
    :wild(number) => :wild(number.checked_add(1) else 1)
  }
}

pub proof fn numbers_read_back(number: Int) {
  claim if exists(:trail(number)) { Stop.parse("{number}", none) == some(:trail(number)) }
  claim if exists(:wild(number)) { Stop.parse(none, "{number}") == some(:wild(number)) }
}

expect Stop.parse("12", none)?.next() == some(:wild(1))
expect [7, Int.max_value()].map(number => Stop.wild(number).next().number()) == [8, 1]
expect Stop.parse(each("0", "13", "x", ""), "-1") is none
