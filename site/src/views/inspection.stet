// The inspector's corner of the kitchen, and the mark on what she's about to swab.
import ../art/portrait { Portrait }
import ../rules/clock { clock_text }
import ../rules/filing { File }
import ../rules/inspector { Gaze, Inspector, warning_time }
import ../state/game
import ../words

fn speech(inspector: Inspector, files: [File], gaze: Gaze, now: Int) -> Text {
  if now < inspector.arrives_at {
    return "The inspector is due at {clock_text(inspector.arrives_at)}."
  }

  if gaze == :eyeing(:hands) { return "Let's have a look at the apprentice's hands…" }
  if gaze is :eyeing(spot) { return "Let's have a look at that {words.spot_name(spot)}…" }
  if gaze == :searching { return "Gone, is it? I'll find something else…" }
  swab = inspector.swabs.last() else return "Don't mind me."
  if files.find_where(file => file.found_again.last() == swab.time) is some(index) {
    return "The {words.spot_name(swab.spot)} again. See case {index + 1}."
  }

  (passes, goes) = if swab.spot == :hands { ("pass", "go") } else { ("passes", "goes") }
  if swab.is_clean {
    "The {words.spot_name(swab.spot)} {passes}. For now."
  } else {
    "The {words.spot_name(swab.spot)} {goes} in my report."
  }
}

pub view InspectorCorner() {
  live inspector = game.service.inspector
  live is_cross = @inspector.swabs.last()?.is_clean == false

  <div class="corner" class.absent={game.service.now() < @inspector.arrives_at}>
    <p id="inspector" role="status">
      {speech(@inspector, game.service.files, game.gaze, game.service.now())}
    </p>
    <div class="bust">
      if game.gaze is not :eyeing(_) { <Portrait is_cross={@is_cross}/> }
    </div>
  </div>
}

pub view Suspicion() {
  waited = game.service.inspector.time_into_round(game.service.now()) else return

  <span class="suspicion">
    <span class="countdown" style.height="{100 * waited / warning_time}%"></span>
    <span class="peering"><Portrait/></span>
  </span>
}
