// Marks on the ground that help the player to choose a hole.
import ./field { Move, all_holes }
import ./game
import ./point { point_of }

// Lights the holes that a peg may go to, and rings the one that it came from.
pub view OpenHoles(peg: Size) {
  live home = game.round.pitch.pegs[peg]
  live open =
    all_holes.filter(to => to != @home and game.round.pitch.refusal(Move { peg, to }) is none)

  <circle class="home" transform="translate({point_of(@home).svg()})" r="16"/>
  for i, hole in @open key i {
    <circle class="open-hole" transform="translate({point_of(hole).svg()})" r="5.5"/>
  }
}
