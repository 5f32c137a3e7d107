// How to play, and the pause dialog that repeats it.
import widgets/dialog
import ../rules/clock { second }
import ../rules/inspector { warning_time }
import ../rules/kitchen { wash_time }
import ../state/game

pub view HowToPlay() {
  <ol>
    <li>
      <b>"Cook"</b>
      "Drag food to a board or a pan, bring the knife or the spoon to it if the ticket asks, and drag it to its plate. Two taps work too, and so do the keys."
    </li>
    <li>
      <b>"Wash"</b>
      "Nuts, fish and raw egg pass both ways at every touch, and cooking doesn't stop them. The sink takes {wash_time / second} seconds a tool. If you doubt a plate, bin it and start again."
    </li>
    <li>
      <b>"Look innocent"</b>
      "From halfway, the inspector swabs things at {warning_time / second} seconds' notice. A tool may carry only the trace of the food that's sitting on it, and a plate only those of the dish that was ordered, plated yet or not. Any other trace fails."
    </li>
    <li class="sunday">
      <b>"Watch the apprentice"</b>
      "On Sunday he raids crates, borrows tools, tastes with the spoon and straightens plates, and his hands carry traces as a tool does. A hand counts down on his target, and merely holding it won't stop him. When his hands are used, drag or tap him to the sink, or press O. The inspector swabs them too, and any trace fails."
    </li>
  </ol>
}

pub view PauseDialog() {
  <dialog.Dialog class="sheet-of-paper" aria-label="Paused" on.close={game.resume()}>
    <h2>"Paused"</h2>
    <HowToPlay/>
    <footer>
      <button on.click={game.leave()}>"Give up the night"</button>
      <button class="primary" autofocus on.click={game.resume()}>"Back to work"</button>
    </footer>
  </dialog.Dialog>
}
