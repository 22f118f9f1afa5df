// Which leg of which hike is meant. Both are counted from 1.

pub const hike_count = 9_999
pub const leg_count = 4

pub type HikeNumber = Int where 1 <= it <= hike_count
pub type LegNumber = Int where 1 <= it <= leg_count

pub data Leg { hike: HikeNumber, number: LegNumber }

pub fn Leg.new(hike: HikeNumber, number: LegNumber) -> Leg { Leg { hike, number } }

// Each leg takes one more move than the last.
pub fn par_of_leg(number: LegNumber) -> Int { number + 1 }
