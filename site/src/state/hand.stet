// What the cook is holding, by a tap or a drag. Nothing in the kitchen changes until it's put down.
import page
import ../rules/kitchen { Kitchen }
import ../rules/moves { Spot, can_lift, is_allowed, spots }
import ./game
import ./sound

// A press that moves fewer pixels than this is a tap.
const drag_threshold = 8.0

pub type Control = station(Spot) | serve(number: Int) | sound | pause

data Press {
  // This is none once it has lifted, and is only waiting for the presses that came before it.
  pointer: Int?,
  control: Control,
  x: F64,
  y: F64,
  has_slid: Bool = false,
  drag: Drag? = none,
}

// A hurried tap often slides a little, so a drag that never leaves its station is still a tap.
pub data Drag { from: Spot, x: F64, y: F64, over: Spot?, has_left: Bool }

var picked: Spot? = none

// These are in the order in which they came down, and at most one has a drag.
var pressed = List<Press>()

// A press ends with its button, which is no longer there to hear the pointer lift.
live presses = @pressed.filter(press => match press.control {
  :station(:plate(number)) | :serve(number) => game.service.kitchen.ticket(number) is not none
  else => true
})

pub live drag: Drag? = @presses.filter_map(press => press.drag).first()
pub live held: Spot? = liftable(game.service.kitchen, @drag?.from else @picked)

live is_tap_due = game.is_running and @presses.first() is some(press) and press.pointer is none

task let_go_when_interrupted {
  run while not game.is_running

  let_go()
}

task take_taps_in_order {
  run while @is_tap_due

  while @is_tap_due {
    @pressed = @presses
    use(@pressed.remove(0).control)
  }
}

// A plate can leave with its guest while it's being held.
fn liftable(kitchen: Kitchen, spot: Spot?) -> Spot? {
  if can_lift(kitchen, try spot) { spot } else { none }
}

pub fn can_drop_on(spot: Spot) -> Bool {
  @held is some(from) and is_allowed(game.service.kitchen, from, spot)
}

fn use(control: Control) {
  match control {
    :station(spot) => pick_or_put(spot)
    :serve(number) => game.serve(number)
    :sound => sound.toggle()
    :pause => game.pause()
  }
}

// One tap picks something up, and the next puts it down.
fn pick_or_put(spot: Spot) {
  from = liftable(game.service.kitchen, @picked.take())
  if from == spot { return }
  if from is some(source) and spot is not :crate(_) {
    game.drag(source, spot)
  } else if can_lift(game.service.kitchen, spot) {
    @picked = spot
  }
}

// A key taps at once, and cuts any press short.
pub fn tap(spot: Spot) {
  @picked = @held
  @pressed = []
  pick_or_put(spot)
}

pub fn let_go() {
  @picked = none
  @pressed = []
}

pub fn click(control: Control, event: PointerEvent) {
  // A pointer's tap was counted as it lifted.
  if event.click_count > 0 { return }
  if control is :station(spot) { tap(spot) } else { use(control) }
}

pub fn pointer_down(control: Control, event: PointerEvent) {
  if event.button != 0 { return }

  // A mouse may have been let go unheard, as when a menu opened.
  forget(event)
  if @drag?.has_left == true { return }
  @pressed.push(Press { pointer: event.id, control, x: event.client_x, y: event.client_y })
}

pub fn pointer_move(event: PointerEvent) {
  var press = press_of(event) else return
  distance = (event.client_x - press.x).hypot(event.client_y - press.y)
  if not press.has_slid and distance < drag_threshold { return }
  press.has_slid = true
  is_another_dragging = @drag is not none and press.drag is none
  if press.control is :station(from) and not is_another_dragging {
    over = spot_under(event)
    has_left = press.drag?.has_left == true or over != from
    press.drag = Drag { from, x: event.client_x, y: event.client_y, over, has_left }
  }

  if press.drag?.has_left == true {
    @picked = none
    @pressed = [press]
  } else {
    update(event, press)
  }
}

pub fn pointer_up(event: PointerEvent) {
  press = press_of(event) else return
  if press.drag?.has_left == true {
    from = @held
    let_go()
    if from is some(source) and spot_under(event) is some(to) and to != source {
      game.drag(source, to)
    }
  } else if not press.has_slid or is_over(press.control, event) {
    update(event, Press { ..press, pointer: none, drag: none })
  } else {
    forget(event)
  }
}

pub fn pointer_cancel(event: PointerEvent) {
  if press_of(event)?.control is some(:station(_)) { @picked = none }
  forget(event)
}

fn press_of(event: PointerEvent) -> Press? {
  @presses.first_where(press => press.pointer == event.id)
}

fn forget(event: PointerEvent) { @pressed.retain(press => press.pointer != event.id) }

fn update(event: PointerEvent, changed: Press) {
  @pressed = @pressed.map(press => if press.pointer == event.id { changed } else { press })
}

fn spot_under(event: PointerEvent) -> Spot? {
  spots(game.service.kitchen).first_where(spot => is_over(:station(spot), event))
}

fn is_over(control: Control, event: PointerEvent) -> Bool {
  selector = match control {
    // A plate is small, so its whole ticket takes a drop.
    :station(:plate(number)) => "#order-{number}"
    :station(spot) => "#{spot_id(spot)}"
    :serve(number) => "#order-{number} .serve"
    :sound => "#sound"
    :pause => "#pause"
  }

  box = page.rect(selector) else return false
  (x, y) = (event.client_x - box.x, event.client_y - box.y)
  0.0 <= x <= box.width and 0.0 <= y <= box.height
}

pub fn spot_id(spot: Spot) -> HtmlName {
  match spot {
    :crate(ingredient) => "crate-{ingredient.name}"
    :tool(tool) => "tool-{tool.name}"
    :hands => "hands"
    :plate(number) => "plate-{number}"
    :sink => "sink"
    :bin => "bin"
  }
}
