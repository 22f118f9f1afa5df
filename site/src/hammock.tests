// The smallest canopy, for tests whose answers are worked out by hand.
import ./balance { Rope }
import ./field { Hole, Wind }
import ./pitch { Pitch }
import ./web { Web }

pub const west_rope = Rope { from: 0, to: 2, limit: 25 }
pub const east_rope = Rope { from: 2, to: 1, limit: 40 }

// One knot between two pegs, in Hole(2, 4) and Hole(6, 4).
pub fn hammock(wind: Wind = Wind {}) -> Pitch {
  Pitch.raise(hammock_web(), wind, [Hole(2, 4), Hole(6, 4)]) else panic("the ropes hold")
}

pub fn hammock_web() -> Web {
  Web.tie(2, 3, [west_rope, east_rope]) else panic("it's anchored")
}
