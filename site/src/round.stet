// One try at a puzzle.
import ./field { Move }
import ./pitch { Pitch, Refusal, can_follow }
import ./puzzle { leads_to }
import ./shape { Shape }

// `played` has the moves that led to `pitch`.
pub type Round { pub readonly pitch: Pitch, pub readonly played: List<Move> }

// The round's moves lead from `start` to its pitch.
pub spec fn is_round_of(start: Pitch, round: Round) -> Bool {
  can_follow(start, round.played) and leads_to(start, round.played, round.pitch)
}

pub fn Round.new(take pitch: Pitch) -> Round {
  claim result.pitch == old pitch and result.played == []

  Round { pitch, played: [] }
}

pub fn Round.moves(self) -> Int { @played.size }

pub fn Round.play(edit self, move: Move) -> Refusal? {
  require move.peg < @pitch.pegs.size

  // The player is charged one move if a peg changed holes, and otherwise nothing.
  claim @moves() == old @moves() + (if @pitch.pegs == old @pitch.pegs { 0 } else { 1 })
  claim @played == if @pitch.pegs == old @pitch.pegs { old @played } else { old @played + [move] }
  claim result == old @pitch.refusal(move)
  claim @pitch.web == old @pitch.web and @pitch.wind == old @pitch.wind
  claim if result is not none { identical(self, old self) }

  claim if result is none {
    @pitch.pegs == (old @pitch.pegs).with_item_at(move.peg, move.to)
  }

  if @pitch.pegs[move.peg] == move.to { return none }
  if @pitch.make(move) is some(refusal) { return refusal }
  @played.push(move)
  none
}

// Why a move can't be struck out. Without the one at `struck`, the one at `blocked` would be
// refused. `shape` is the one that it would have given.
pub data Snag { struck: Size, blocked: Size, refusal: Refusal, shape: Shape }

// Takes a move off the list, or else changes nothing and says why not. The others are played again
// from the start, since a list that couldn't have been played might beat par.
pub fn Round.strike(edit self, start: Pitch, struck: Size) -> Snag? {
  require struck < @played.size

  var rest = Round(start)
  for at, move in @played {
    if at == struck { continue }
    if rest.play(move) is some(refusal) {
      return Snag { struck, blocked: at, refusal, shape: rest.pitch.shape_after(move) }
    }
  }

  self = rest
  none
}
