// A spot in the kitchen, where things are picked up and put down.
import ../rules/moves { Spot }
import ../state/game
import ../state/hand
import ../state/keyboard
import ../words
import ./inspection { Suspicion }
import ./kitchen_button { KitchenButton }
import ./mischief { Reach }
import ./training { Lamp }

pub view Station(spot: Spot, detail: Str = "", children: view()) {
  live shortcut = keyboard.key_for(game.service.kitchen, spot).upper_ascii()
  live name = words.capitalized(words.spot_name(spot))

  <KitchenButton
    control={:station(spot)}
    id={hand.spot_id(spot)}
    class="plain station"
    class.accepting={hand.can_drop_on(spot)}
    class.aimed={hand.drag?.over == spot}
    class.suggested={game.advice is some(:drag(from, to)) and (spot == from or spot == to)}
    aria-label={if detail.is_empty() { @name } else { "{@name}: {detail}" }}
    aria-keyshortcuts={@shortcut}
    aria-pressed={hand.held == spot}
  >
    children()
    <kbd>{@shortcut}</kbd>
    if game.service.night.has_lamp() { <Lamp spot={spot}/> }
    if game.gaze == :eyeing(spot) { <Suspicion/> }
    if game.reached_for == spot { <Reach/> }
  </KitchenButton>
}
