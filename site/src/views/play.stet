// The screen on which a night is played.
import ../state/game
import ./counter { Counter, Pantry }

pub view Play() {
  <main class="kitchen">
    <div class="chatter"><Remark/></div>
    <Counter/>
    <Pantry/>
  </main>
}

view Remark() {
  <p id="remark" class="tone-{game.remark?.tone.name else "none"}" role="status">
    if game.remark is some(remark) { {remark.text} }
  </p>
}
