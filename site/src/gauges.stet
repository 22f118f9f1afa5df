// Readings of the shape that's on show, which follow a peg as it's carried.
import icons { Icon }
import ./game
import ./hand
import ./marks { Mark }
import ./words { decimal, wind_name }

pub view Gauges() {
  <dl>
    for i, knot in game.puzzle.marked key i { <PoleGauge mark={Mark.all[i]} knot={knot}/> }
    <RopeGauge/>
    <div id="wind">
      <dt><span class="emblem"><Icon name={icons.wind}/></span>"Wind"</dt>
      <dd>{wind_name(game.puzzle.start.wind)}</dd>
    </div>
  </dl>
}

view PoleGauge(mark: Mark, knot: Size) {
  is_over = game.puzzle.is_over_pole(hand.shape, knot)

  <div class="pole-gauge">
    <dt>
      <span class="emblem" style.background-color={mark.color}><Icon name={mark.icon}/></span>
      "{mark.title} knot"
    </dt>
    <dd class.over={is_over}>
      if is_over {
        <Icon name={icons.check}/>"over its pole"
      } else {
        "{decimal(hand.shape.distance(game.puzzle.goal.shape, knot))} paces off"
      }
    </dd>
  </div>
}

view RopeGauge() {
  rope = hand.shape.tightest(game.puzzle.start.web.ropes) else return
  length = hand.shape.length(rope)

  <div id="tightest">
    <dt><span class="emblem"><Icon name={icons.spline}/></span>"Tightest rope"</dt>
    <dd class.past={length > rope.limit}>"{decimal(length)} of {decimal(rope.limit)} paces"</dd>
  </div>
}
