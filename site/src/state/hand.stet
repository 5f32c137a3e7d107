// What the cook is holding, by a tap or a drag. Nothing in the kitchen changes until it's put down.
import page
import ../rules/moves { Spot, can_lift, is_allowed, spots }
import ./game

// A press that moves fewer pixels than this is a tap.
const drag_threshold = 8.0

data Press {
  pointer: Int,
  spot: Spot,
  x: F64,
  y: F64,
  held_before: Spot?,
  drag: Drag? = none,
  has_left_spot: Bool = false,
}

pub data Drag { x: F64, y: F64, over: Spot? }

var picked: Spot? = none
var pressed: Press? = none

// A browser ends a mouse's press with a click, which isn't a tap if it was a drag or was cut short.
var ignores_click = false

// A plate can leave with its guest while it's being held.
pub live held: Spot? = if @picked is some(spot) and can_lift(game.service.kitchen, spot) {
  spot
} else {
  none
}

// A press ends with its station, which is no longer there to hear the pointer lift.
live press: Press? = if @pressed is some(start) and spots(game.service.kitchen).has(start.spot) {
  start
} else {
  none
}

pub live drag: Drag? = @press?.drag

task let_go_when_interrupted {
  run while not game.is_running

  let_go()
}

pub fn can_drop_on(spot: Spot) -> Bool {
  @held is some(from) and is_allowed(game.service.kitchen, from, spot)
}

// One tap picks something up, and the next puts it down.
pub fn tap(spot: Spot) {
  from = @held
  let_go()
  if from == spot { return }
  if from is some(source) and spot is not :crate(_) {
    game.drag(source, spot)
  } else if can_lift(game.service.kitchen, spot) {
    @picked = spot
  }
}

pub fn let_go() {
  if @press is not none { @ignores_click = true }
  @picked = none
  @pressed = none
}

pub fn click(spot: Spot, event: PointerEvent) {
  is_from_keyboard = event.click_count == 0
  if is_from_keyboard or not @ignores_click { tap(spot) }
}

pub fn pointer_down(spot: Spot, event: PointerEvent) {
  is_second_finger = @drag is not none and @press?.pointer != event.id
  if event.button != 0 or is_second_finger { return }
  @ignores_click = false
  @pressed = Press {
    pointer: event.id,
    spot,
    x: event.client_x,
    y: event.client_y,
    held_before: @held,
  }
}

pub fn pointer_move(event: PointerEvent) {
  start = @press else return
  if start.pointer != event.id { return }
  distance = (event.client_x - start.x).hypot(event.client_y - start.y)
  if @drag is none and distance < drag_threshold { return }
  @ignores_click = true
  @picked = start.spot
  over = spot_under(event)
  @pressed = Press {
    ..start,
    drag: Drag { x: event.client_x, y: event.client_y, over },
    has_left_spot: start.has_left_spot or over != start.spot,
  }
}

pub fn pointer_up(event: PointerEvent) {
  if @press?.pointer != event.id { return }
  start = @pressed.take() else return
  if start.drag is none { return }
  from = @held
  let_go()
  if not start.has_left_spot {
    // A hurried tap often slides a little.
    @picked = start.held_before
    tap(start.spot)
  } else if from is some(source) and spot_under(event) is some(to) and to != source {
    game.drag(source, to)
  }
}

pub fn pointer_cancel(event: PointerEvent) {
  if @press?.pointer == event.id { let_go() }
}

fn spot_under(event: PointerEvent) -> Spot? {
  for spot in spots(game.service.kitchen) {
    // A plate is small, so its whole ticket takes a drop.
    selector = if spot is :plate(number) { "#order-{number}" } else { "#{spot_id(spot)}" }
    box = page.rect(selector) else continue
    (x, y) = (event.client_x - box.x, event.client_y - box.y)
    if 0.0 <= x <= box.width and 0.0 <= y <= box.height { return spot }
  }

  none
}

pub fn spot_id(spot: Spot) -> HtmlName {
  match spot {
    :crate(ingredient) => "crate-{ingredient.name}"
    :tool(tool) => "tool-{tool.name}"
    :plate(number) => "plate-{number}"
    :sink => "sink"
    :bin => "bin"
  }
}
