// A button in the kitchen. A browser makes no click of fingers that overlap, so the hand follows
// each pointer itself.
import ../state/hand { Control }

pub view KitchenButton(control: Control, children: view(), ...button) {
  <button
    ...
    on.click={hand.click(control, event)}
    on.pointerdown={hand.pointer_down(control, event)}
    on.pointermove={hand.pointer_move(event)}
    on.pointerup={hand.pointer_up(event)}
    on.pointercancel={hand.pointer_cancel(event)}
    // Otherwise a lone tap's click would land on any dialog that the tap has just opened.
    on.touchstart={event.prevent_default()}
  >
    children()
  </button>
}
