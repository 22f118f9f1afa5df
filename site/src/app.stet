import icons { Icon }
import widgets/tooltips
import ./board { Board }
import ./commands
import ./controls { Controls }
import ./game
import ./gauges { Gauges }
import ./hand
import ./help { Help }
import ./hike_log
import ./logbook
import ./sound { BrowserSpeaker, Speaker }
import ./status { Status }
import ./trail_map { TrailMap }
import ./words { challenge }

with Speaker = BrowserSpeaker {}

// No handler, even one that's added later, starts a note while Mute is on.
claim before Speaker.play(_, _, _) { not sound.is_muted }

// `accept_offer` needs an offer that has stood for half a second, and nothing else marks a leg.
claim never uses hike_log.record_hint except [game.accept_offer]

// Each `record` takes only a round that's won, and there's no other way to save a result.
claim never uses Storage.set except [
  logbook.record,
  hike_log.record,
  hike_log.record_hint,
  sound.toggle,
]

task follow_address {
  restart on game.requested

  hand.put_back()
  game.open_requested()
}

view Page() {
  <div class="page dark" on.keydown={commands.press(event)}>
    <header>
      <h1><Icon name={icons.tent_tree}/>"Move One Tent Peg"</h1>
      <button
        class="ghost icon"
        aria-label="Mute"
        data-tip="Mute"
        aria-pressed={sound.is_muted}
        on.click={sound.toggle()}
      >
        <Icon name={if sound.is_muted { icons.volume_x } else { icons.volume_2 }}/>
      </button>
      <button class="ghost" on.click={commands.perform(:help)}>
        <Icon name={icons.book_open} class="wide-only"/>"How to play"
      </button>
    </header>
    <main>
      <hgroup>
        <p class="eyebrow">{game.stop.label()}</p>
        <h2>{game.campsite.name}</h2>
        <p class="tip">{game.campsite.tip else challenge(game.par)}</p>
      </hgroup>
      <div class="ground"><Board key={game.stop.label()}/><Status/></div>
      <Controls/>
      <Gauges/>
      <TrailMap/>
    </main>
    if commands.shows_help { <Help/> }
    <tooltips.Tooltips/>
  </div>
}
