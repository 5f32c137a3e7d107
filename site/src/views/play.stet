// The screen on which a night is played.
import ../art/scenes { Lifted }
import ../state/game
import ../state/hand
import ./case_dialog { CaseDialog }
import ./counter { Counter, Pantry }
import ./help { PauseDialog }
import ./inspection { InspectorCorner }
import ./mischief { ApprenticeNews }
import ./rail { Rail }
import ./top_bar { TopBar }
import ./training { advice_text }

pub view Play() {
  live has_apprentice = game.service.kitchen.has_apprentice

  <main class="kitchen" class.shared={@has_apprentice}>
    <TopBar/>
    <Rail/>
    <div class="chatter">
      <Remark/>
      if @has_apprentice { <ApprenticeNews/> }
      <InspectorCorner/>
    </div>
    <Counter/>
    <Pantry/>
    <Carried/>
  </main>
  if game.is_paused { <PauseDialog/> }
  if game.open_case is some(case) { <CaseDialog key={case} case={case}/> }
}

view Remark() {
  <p id="remark" class="tone-{game.remark?.tone.name else "none"}" role="status">
    if game.remark is some(remark) {
      {remark.text}
    } else if game.service.night.has_lamp() {
      <b>"Chef: "</b>{advice_text(game.service.kitchen, game.advice)}
    }
  </p>
}

view Carried() {
  if hand.drag is some(drag) and hand.held is some(spot) {
    <svg
      class="art carried"
      viewBox="-60 -60 120 120"
      aria-hidden="true"
      style.left="{drag.x}px"
      style.top="{drag.y}px"
    >
      <Lifted kitchen={game.service.kitchen} spot={spot}/>
    </svg>
  }
}
