import widgets/tooltips
import ./state/dice { Dice, FairDice }
import ./state/game
import ./state/keyboard
import ./state/sound { BrowserSpeaker, Speaker }
import ./views/play { Play }
import ./views/report { Report }
import ./views/title { Title }

with Dice = FairDice {}
with Speaker = BrowserSpeaker {}

view Page() {
  <div class="light wall" on.keydown={keyboard.press(event)}>
    match game.screen {
      :title => <Title/>
      :kitchen => <Play/>
      :report => <Report/>
    }
    <tooltips.Tooltips/>
  </div>
}
