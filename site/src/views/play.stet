// The screen on which a night is played.
import widgets/dialog
import ../art/scenes { Lifted }
import ../state/game
import ../state/hand
import ./case_file { CaseFile }
import ./counter { Counter, Pantry }
import ./help { PauseDialog }
import ./inspection { InspectorCorner }
import ./rail { Rail }
import ./top_bar { TopBar }
import ./training { advice_text }

pub view Play() {
  <main class="kitchen">
    <TopBar/>
    <Rail/>
    <div class="chatter"><Remark/><InspectorCorner/></div>
    <Counter/>
    <Pantry/>
    <Carried/>
  </main>
  if game.is_paused { <PauseDialog/> }
  if game.open_case is some(case) {
    // A click outside doesn't close this, since it may open in the middle of a flurry of clicks.
    <dialog.AlertDialog
      class="sheet-of-paper"
      aria-label="The inspector's case"
      on.close={game.close_case()}
    >
      <CaseFile case={case}/>
      <footer>
        <span>"The clock is stopped."</span>
        <button class="primary" on.click={game.close_case()}>"Carry on"</button>
      </footer>
    </dialog.AlertDialog>
  }
}

view Remark() {
  <p id="remark" class="tone-{game.remark?.tone.name else "none"}" role="status">
    if game.remark is some(remark) {
      {remark.text}
    } else if game.service.night.has_lamp() {
      <b>"Chef: "</b>{advice_text(game.service.kitchen, game.advice)}
    }
  </p>
}

view Carried() {
  if hand.drag is some(drag) and hand.held is some(spot) {
    <svg
      class="art carried"
      viewBox="-60 -60 120 120"
      aria-hidden="true"
      style.left="{drag.x}px"
      style.top="{drag.y}px"
    >
      <Lifted kitchen={game.service.kitchen} spot={spot}/>
    </svg>
  }
}
