// The screen on which a night is played.
import ./inspection { InspectorCorner }
import ../art/scenes { Lifted }
import ../state/hand
import ./rail { Rail }
import ./top_bar { TopBar }
import ../state/game
import ./counter { Counter, Pantry }

pub view Play() {
  <main class="kitchen">
    <TopBar/>
    <Rail/>
    <div class="chatter"><Remark/><InspectorCorner/></div>
    <Counter/>
    <Pantry/>
    <Carried/>
  </main>
}

view Remark() {
  <p id="remark" class="tone-{game.remark?.tone.name else "none"}" role="status">
    if game.remark is some(remark) { {remark.text} }
  </p>
}

view Carried() {
  if hand.drag is some(drag) and hand.held is some(spot) {
    <svg
      class="art carried"
      viewBox="-60 -60 120 120"
      aria-hidden="true"
      style.left="{drag.x}px"
      style.top="{drag.y}px"
    >
      <Lifted kitchen={game.service.kitchen} spot={spot}/>
    </svg>
  }
}
