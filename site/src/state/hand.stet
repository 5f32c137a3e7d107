// What the cook is holding. Nothing in the kitchen changes until it's put down.
import ../rules/moves { Spot, can_lift, is_allowed }
import ./game

var picked: Spot? = none

// A plate can leave with its guest while it's being held.
pub live held: Spot? = if @picked is some(spot) and can_lift(game.service.kitchen, spot) {
  spot
} else {
  none
}

pub fn can_drop_on(spot: Spot) -> Bool {
  @held is some(from) and is_allowed(game.service.kitchen, from, spot)
}

// One tap picks something up, and the next puts it down.
pub fn tap(spot: Spot) {
  from = @held
  if from is some(source) and spot is not :crate(_) {
    @picked = none
    if source != spot { game.drag(source, spot) }
  } else {
    @picked = if from != spot and can_lift(game.service.kitchen, spot) { spot } else { none }
  }
}

pub fn spot_id(spot: Spot) -> HtmlName {
  match spot {
    :crate(ingredient) => "crate-{ingredient.name}"
    :tool(tool) => "tool-{tool.name}"
    :plate(number) => "plate-{number}"
    :sink => "sink"
    :bin => "bin"
  }
}
