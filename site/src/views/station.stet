// A spot in the kitchen, where things are picked up and put down.
import ../rules/moves { Spot }
import ../state/hand
import ../words

pub view Station(spot: Spot, detail: Str = "", children: view()) {
  live name = words.capitalized(words.spot_name(spot))

  <button
    id={hand.spot_id(spot)}
    class="plain station"
    class.accepting={hand.can_drop_on(spot)}
    aria-label={if detail.is_empty() { @name } else { "{@name}: {detail}" }}
    aria-pressed={hand.held == spot}
    on.click={hand.tap(spot)}
  >
    children()
  </button>
}
