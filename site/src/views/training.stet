// Training's two aids: the chef's advice, and the lamp that shows traces.
import ../rules/coach { Advice }
import ../rules/kitchen { Kitchen }
import ../rules/moves { Spot }
import ../rules/traces { Trace }
import ../state/game
import ../words

pub fn advice_text(kitchen: Kitchen, advice: Advice?) -> Text {
  match advice {
    none => "Hold on a moment. Breathe."
    some(:serve(number)) => "Order {number} is ready. Press Serve."
    some(:drag(from, :sink)) => {
      found = words.traces_text(traces_at(kitchen, from))
      "The {words.spot_name(from)} has {found} on it. Drag it to the sink."
    }
    some(:drag(from, :bin)) =>
      "We can't use the {lifted_name(kitchen, from)} like that. Drag it to the bin."
    some(:drag(from, to)) => "Drag the {lifted_name(kitchen, from)} to the {words.spot_name(to)}."
  }
}

fn lifted_name(kitchen: Kitchen, spot: Spot) -> Text {
  if spot is :tool(tool) and kitchen.foods.get(tool) is some(food) { return food.label() }
  words.spot_name(spot)
}

fn traces_at(kitchen: Kitchen, spot: Spot) -> List<Trace> {
  if spot is :tool(tool) { return kitchen.ledger.traces_on(:tool(tool)).list() }
  if spot is :plate(number) and kitchen.ticket(number) is some(ticket) {
    return kitchen.ledger.traces_on(ticket.plate()).list()
  }

  []
}

pub view Lamp(spot: Spot) {
  <span class="lamp" class.above={spot is :plate(_)}>
    for trace in traces_at(game.service.kitchen, spot) {
      <span class="pop trace trace-{trace.name}">
        <span>{trace.label}</span><abbr>{trace.name.first_bytes(1).upper_ascii()}</abbr>
      </span>
    }
  </span>
}
