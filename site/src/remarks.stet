// What the page has to say about the position, and what ends each remark.
import ./field { Move }
import ./round { Snag }

// How much of the next move has been given away.
pub type HintLevel = nothing | peg | hole

pub type Remarks {
  // The latest move, if it was refused.
  pub readonly refused: Move? = none,

  // Why the latest strike couldn't be done.
  pub readonly snag: Snag? = none,

  // A hint that would cost a star is offered first, with a warning. This is when it last was.
  pub readonly offered_at: MonotonicTime? = none,
  pub readonly hint_level: HintLevel = :nothing,
}
  // An offer stands alone, so no other remark can hide its warning.
  claim if @offered_at is not none {
    @refused is none and @snag is none and @hint_level == :nothing
  }

pub fn Remarks.new() -> Remarks { Remarks {} }

// Everything that begins or ends a remark.
pub type Happening =
  | round_changed
  | peg_lifted_or_carried
  | move_refused(Move)
  | strike_refused(Snag)
  | hint_offered(MonotonicTime)
  | hint_given

// Each arm lists all that's left afterward, so a remark that it doesn't name has ended.
pub fn Remarks.after(self, happening: Happening) -> Remarks {
  match happening {
    :round_changed => Remarks {}
    :peg_lifted_or_carried => Remarks { hint_level: @hint_level }
    :move_refused(move) => Remarks { refused: move, hint_level: @hint_level }
    :strike_refused(snag) => Remarks { snag, refused: @refused, hint_level: @hint_level }
    :hint_offered(now) => Remarks { offered_at: now }
    :hint_given => Remarks { hint_level: if @hint_level == :nothing { :peg } else { :hole } }
  }
}
