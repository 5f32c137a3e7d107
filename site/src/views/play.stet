// The screen on which a night is played.
import ./rail { Rail }
import ./top_bar { TopBar }
import ../state/game
import ./counter { Counter, Pantry }

pub view Play() {
  <main class="kitchen">
    <TopBar/>
    <Rail/>
    <div class="chatter"><Remark/></div>
    <Counter/>
    <Pantry/>
  </main>
}

view Remark() {
  <p id="remark" class="tone-{game.remark?.tone.name else "none"}" role="status">
    if game.remark is some(remark) { {remark.text} }
  </p>
}
