// The keyboard is laid out like the kitchen: a row for the plates, the counter and the pantry.
import widgets/shortcuts { Command, Keys }
import ../rules/kitchen { Kitchen }
import ../rules/moves { Spot, spots }
import ../words
import ./game
import ./hand

const plate_keys: List<Keys> = ["1", "2", "3", "4"]
const tool_keys: List<Keys> = ["q", "w", "e", "r", "t", "y", "u"]
const crate_keys: List<Keys> = ["a", "s", "d", "f", "g", "h", "j"]

type Action = reach(Spot) | let_go | pause

var listener = shortcuts.Listener()

pub fn key_for(kitchen: Kitchen, spot: Spot) -> Keys {
  match spot {
    :plate(number) => if kitchen.ticket(number) is some(ticket) {
      plate_keys[ticket.hook]
    } else {
      ""
    }
    :tool(tool) => tool_keys[Int(tool)]
    :sink => "i"
    :hands => "o"
    :crate(ingredient) => crate_keys[Int(ingredient)]
    :bin => "k"
  }
}

fn commands(kitchen: Kitchen) -> List<Command<Action>> {
  var all = spots(kitchen).map(spot => Command {
    id: Action.reach(spot),
    label: words.spot_name(spot),
    keys: key_for(kitchen, spot),
  })

  all.push(Command { id: Action.let_go, label: "Let go", keys: "escape" })
  all.push(Command { id: Action.pause, label: "Pause", keys: "p" })
  all
}

pub fn press(event: KeyEvent) {
  if not game.is_running { return }
  if event.repeat {
    // A key that's still down when a case closes mustn't press the button that gets the focus back.
    if event.key is "Enter" | " " { event.prevent_default() }
    return
  }

  chosen = @listener.press(event, commands(game.service.kitchen)) else return
  match chosen {
    :reach(spot) => reach(spot)
    :let_go => hand.let_go()
    :pause => game.pause()
  }
}

// A key is a tap, except that an empty hand serves a plate that's ready, and sends the apprentice
// to the sink.
fn reach(spot: Spot) {
  if hand.held is none
      and spot is :plate(number)
      and game.service.kitchen.ticket(number)?.is_complete() == true {
    game.serve(number)
  } else if spot == :hands and hand.held is none | some(:hands) {
    hand.let_go()
    game.drag(:hands, :sink)
  } else {
    hand.tap(spot)
  }
}
