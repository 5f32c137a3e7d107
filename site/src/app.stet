import widgets/tooltips
import ./views/report { Report }
import ./state/game
import ./views/play { Play }
import ./views/title { Title }

view Page() {
  <div class="light wall">
    match game.screen {
      :title => <Title/>
      :kitchen => <Play/>
      :report => <Report/>
    }
    <tooltips.Tooltips/>
  </div>
}
