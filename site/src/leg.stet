// Which leg of which hike is meant. Both are counted from 1.

pub const hike_count = 9_999
pub const leg_count = 4

pub type HikeNumber = Int where 1 <= it <= hike_count
pub type LegNumber = Int where 1 <= it <= leg_count

pub data Leg { hike: HikeNumber, number: LegNumber }

pub fn Leg.new(hike: HikeNumber, number: LegNumber) -> Leg { Leg { hike, number } }

// A leg's result is saved under this text, such as "7-3".
pub Leg is Shown {
  fn text(self) -> Text { "{@hike}-{@number}" }
}

pub Leg is FromText {
  fn read(text: Str) -> Leg? {
    (hike, some(number)) = text.cut('-') else return none
    Leg(try HikeNumber.of(try hike.to_int()), try LegNumber.of(try number.to_int()))
  }
}

// So no two legs' results are ever saved under one name.
pub proof fn names_read_back(leg: Leg) { claim Leg.read("{leg}") == leg }

pub fn legs_of(hike: HikeNumber) -> List<Leg> { List.filled_by(leg_count, i => Leg(hike, i + 1)) }

// Each leg takes one more move than the last.
pub fn par_of_leg(number: LegNumber) -> Int { number + 1 }

// The last hike leads round to the first.
pub fn Leg.next(self) -> Leg {
  if @number < leg_count { Leg(@hike, @number + 1) } else { Leg(@hike % hike_count + 1, 1) }
}

expect [Leg(7, 3), Leg(7, 4), Leg(9998, 4), Leg(9999, 4)].map(leg => leg.next())
  == [Leg(7, 4), Leg(8, 1), Leg(9999, 1), Leg(1, 1)]
