import widgets/dialog
import widgets/shortcuts
import ./commands

pub view Help() {
  <dialog.Dialog class="help" aria-label="How to play" on.close={commands.close_help()}>
    <h2 tabindex="-1" autofocus>"How to play"</h2>
    <p>
      <strong>"Bring each marked knot over its pole,"</strong>
      " so that it fits inside the ring with the same emblem. Move one peg at a time. If a peg covers a marked knot, the knot's emblem shows on that peg's rim."
    </p>
    <p>
      <strong>"Every knot settles at the average of what it's tied to,"</strong>
      " shifted a little by the wind. So all the knots go the same way as your peg, each by its own share of the distance."
    </p>
    <p>
      <strong>"A rope stretches only so far."</strong>
      " It turns orange near its limit, and red if a move would take it further. That move is refused, and costs nothing. Holes are one pace apart."
    </p>
    <p>
      <strong>"Match par for three stars,"</strong>
      " or take up to twice par for two. In high contrast, the stars that you've earned are solid, and the rest are hollow. Undo is free, and so are hints on the trail and in the wild."
    </p>
    <p>
      <strong>"Strike out a wasted move"</strong>
      " with the cross beside it in your list of moves, even after a win. It's free, and Undo brings it back. The other moves stay, apart from one that's left going nowhere. They have to be playable in order, so you can't strike out a move that a later one needs."
    </p>
    <p>
      <strong>"A hike is four campsites that climb from par 2 to par 5."</strong>
      " On leg 3 the order of your moves matters, and on leg 4 some peg has to move twice. Play them in any order, and win all four to finish the hike. This browser keeps each leg's best and stars."
    </p>
    <p>
      <strong>"On a hike, a hint costs the third star,"</strong>
      " so you're warned first. To take the hint, wait at least half a second and ask again while the warning shows. Lifting a peg or trying a strike clears the warning. If you take the hint, that leg is marked as helped for good, and earns two stars at most. Once a leg has three stars, its hints are free."
    </p>
    <h3>"Keys"</h3>
    <p>
      "Tab to a peg, carry it with the arrow keys, and put it down with Enter. To strike out a move, Tab to its cross and press Enter."
    </p>
    <shortcuts.Sheet commands={commands.all}/>
    <footer>
      <button class="primary" on.click={commands.close_help()}>"Back to the picnic"</button>
    </footer>
  </dialog.Dialog>
}
