// What the apprentice is up to, and the mark on what he's about to touch.
import ../art/apprentice { HandArt }
import ../rules/apprentice as turns { Activity }
import ../rules/clock { second }
import ../rules/deeds { Deed }
import ../state/game
import ../words

fn news(activity: Activity) -> Text {
  match activity {
    :idle => "Keep an eye on the apprentice."
    :warning(deed) => "The apprentice is about to {verbs(deed).0} {object(deed)}."
    :did(deed) => "The apprentice {verbs(deed).1} {object(deed)}."
    :missed(_) => "The apprentice was foiled, and touched nothing."
  }
}

fn verbs(deed: Deed) -> (Str, Str) {
  match deed {
    :raid(_) => ("raid", "raided")
    :borrow(_) => ("borrow", "borrowed")
    :taste(_) => ("taste from", "tasted from")
    :straighten(_) => ("straighten", "straightened")
  }
}

fn object(deed: Deed) -> Text {
  target = "the {words.spot_name(deed.target())}"
  match deed {
    :raid(_) => "{target} crate"
    :taste(_) => "{target} with the spoon"
    else => target
  }
}

pub view ApprenticeNews() {
  live activity = game.service.apprentice.activity

  <div class="news" class.urgent={@activity is :warning(_)}>
    <Hand/>
    <p id="apprentice" role="status">{news(@activity)}</p>
  </div>
}

pub view Reach() {
  <span class="reach">
    <span class="pop seconds"><Hand/>{game.service.apprentice.ticks_left.ceil_div(second)}</span>
  </span>
}

view Hand() {
  <svg class="art" viewBox="-26 -42 58 82" aria-hidden="true"><HandArt/></svg>
}
