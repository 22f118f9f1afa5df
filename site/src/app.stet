import icons { Icon }
import ./board { Board }
import ./controls { Controls }
import ./game
import ./gauges { Gauges }
import ./status { Status }

view Page() {
  <div class="page dark">
    <header>
      <h1><Icon name={icons.tent_tree}/>"Move One Tent Peg"</h1>
    </header>
    <main>
      <hgroup>
        <h2>{game.campsite.name}</h2>
        <p class="tip">{game.campsite.tip}</p>
      </hgroup>
      <div class="ground"><Board/><Status/></div>
      <Controls/>
      <Gauges/>
    </main>
  </div>
}
