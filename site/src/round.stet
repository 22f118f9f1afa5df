// One try at a puzzle.
import ./field { Hole, Move }
import ./par { par_of }
import ./pitch { Pitch, Refusal, can_follow, layout_after }
import ./puzzle { Puzzle, covers_poles, leads_to, solves }
import ./shape { Shape }

// `played` has the moves that led to `pitch`.
pub type Round { pub readonly pitch: Pitch, pub readonly played: List<Move> }

// The round's moves lead from `start` to its pitch.
pub spec fn is_round_of(start: Pitch, round: Round) -> Bool {
  can_follow(start, round.played) and leads_to(start, round.played, round.pitch)
}

pub fn Round.new(take pitch: Pitch) -> Round {
  claim result.pitch == old pitch and result.played == []

  Round { pitch, played: [] }
}

pub fn Round.moves(self) -> Int { @played.size }

pub fn Round.play(edit self, move: Move) -> Refusal? {
  require move.peg < @pitch.pegs.size

  // The player is charged one move if a peg changed holes, and otherwise nothing.
  claim @moves() == old @moves() + (if @pitch.pegs == old @pitch.pegs { 0 } else { 1 })
  claim @played == if @pitch.pegs == old @pitch.pegs { old @played } else { old @played + [move] }
  claim result == old @pitch.refusal(move)
  claim @pitch.web == old @pitch.web and @pitch.wind == old @pitch.wind
  claim if result is not none { identical(self, old self) }

  claim if result is none {
    @pitch.pegs == (old @pitch.pegs).with_item_at(move.peg, move.to)
  }

  if @pitch.pegs[move.peg] == move.to { return none }
  if @pitch.make(move) is some(refusal) { return refusal }
  @played.push(move)
  none
}

// Why a move can't be struck out. Without the one at `struck`, the one at `blocked` would be
// refused. `shape` is the one that it would have given.
pub data Snag { struck: Size, blocked: Size, refusal: Refusal, shape: Shape }

// The moves that take a peg to a hole that it wasn't in.
spec fn going_somewhere(pegs: [Hole], moves: [Move]) -> [Move] {
  claim result.size <= moves.size

  last = moves.last() else return []
  earlier = moves[..moves.size - 1]
  is_idle = layout_after(pegs, earlier).get(last.peg) == last.to
  if is_idle { going_somewhere(pegs, earlier) } else { going_somewhere(pegs, earlier) + [last] }
}

// Takes a move off the list, or else changes nothing and says why not. The others are played again
// from the start, since a list that couldn't have been played might beat par.
pub fn Round.strike(edit self, start: Pitch, struck: Size) -> Snag? {
  require struck < @played.size
  spec left = (old @played)[..struck] + (old @played)[struck + 1..]
  claim (result is none) == can_follow(start, left)
  claim if result is none {
    @played == going_somewhere(start.pegs, left) and leads_to(start, left, @pitch)
  } else {
    identical(self, old self)
  }

  // A snag names the first move that would be refused, by its place in the list, and its refusal.
  claim if result is some(snag) and is_round_of(start, old self) {
    snag.struck == struck
      and struck < snag.blocked < @played.size
      and can_follow(start, left[..snag.blocked - 1])
      and any before: Pitch {
        leads_to(start, left[..snag.blocked - 1], before)
          and before.refusal(@played[snag.blocked]) == snag.refusal
      }
  }

  // What's left could have been played move by move, and is shorter.
  claim if result is none { is_round_of(start, self) and @moves() < old @moves() }

  others = @played[..struck] + @played[struck + 1..]
  var rest = Round(start)
  for at, move in others {
    invariant can_follow(start, others[..at]) and leads_to(start, others[..at], rest.pitch)

    // `play` doesn't list a move that goes nowhere, and leaving one out changes no layout.
    invariant is_round_of(start, rest) and rest.played == going_somewhere(start.pegs, others[..at])

    if rest.play(move) is some(refusal) {
      return Snag { struck, blocked: at + 1, refusal, shape: rest.pitch.shape_after(move) }
    }
  }

  self = rest
  none
}

// So no strike can make a win that beats par.
pub proof fn no_round_beats_par(puzzle: Puzzle, round: Round) {
  require is_round_of(puzzle.start, round) and covers_poles(puzzle, round.pitch.shape)
  claim if par_of(puzzle) returns par { round.moves() >= par }

  // Its moves are one of the routes that par is the shortest of.
  prove solves(puzzle, puzzle.start, round.played)
}
