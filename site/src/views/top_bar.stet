// The night's clock and running tally.
import icons { Icon }
import ../rules/clock { clock_text }
import ../state/game
import ../state/sound
import ./kitchen_button { KitchenButton }

pub view TopBar() {
  live night = game.service.night
  live now = game.service.now()
  live tally = game.service.tally()

  <header>
    <h1>{@night.label}</h1>
    <div class="clock">
      <p>
        <b role="timer">{clock_text(@now)}</b>
        <span id="closing">
          if game.service.is_taking_orders() {
            "Doors close at {clock_text(@night.length)}"
          } else {
            "Last orders!"
          }
        </span>
      </p>
      <div class="track"><div style.width="{min(100, 100 * @now / @night.length)}%"></div></div>
    </div>
    <dl id="tally">
      <div><dt>"Fed"</dt><dd>{@tally.enjoyed}</dd></div>
      <div class.alarming={@tally.returned > 0}><dt>"Returned"</dt><dd>{@tally.returned}</dd></div>
      <div class.alarming={@tally.walked_out > 0}>
        <dt>"Walked out"</dt><dd>{@tally.walked_out}</dd>
      </div>
      <div class.alarming={@tally.failed_swabs > 0}>
        <dt>"Failed swabs"</dt><dd>{@tally.failed_swabs}</dd>
      </div>
    </dl>
    <div class="controls">
      <KitchenButton
        control={:sound}
        id="sound"
        class="plain"
        aria-label="Sound"
        aria-pressed={sound.is_on}
        data-tip="Sound"
      >
        <Icon name={if sound.is_on { icons.volume_2 } else { icons.volume_x }}/>
      </KitchenButton>
      <KitchenButton
        control={:pause}
        id="pause"
        class="plain"
        aria-label="Pause"
        data-tip="Pause"
        data-tip-keys="P"
      >
        <Icon name={icons.pause}/>
      </KitchenButton>
    </div>
  </header>
}
