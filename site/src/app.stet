import widgets/tooltips
import ./state/game
import ./views/play { Play }
import ./views/title { Title }

view Page() {
  <div class="light wall">
    match game.screen {
      :title => <Title/>
      :kitchen => <Play/>
    }
    <tooltips.Tooltips/>
  </div>
}
