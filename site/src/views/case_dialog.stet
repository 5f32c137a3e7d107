// A case that has just opened. That happens in the middle of a rush, so a click outside never
// closes it, and it has two more rules, each with a view of its own.
import widgets/dialog
import ../rules/cases { Case }
import ../state/game
import ./case_file { CaseFile }

const time_to_notice = 1s

type Press = key(name: Text) | pointer(id: Int)

// A press closes the case only if it began after the first second, however long it's held.
pub view CaseDialog(case: Case) {
  var is_noticed = false

  // The presses that began once the case had been noticed.
  var deliberate = Set<Press>()

  task wait_to_be_noticed {
    await sleep(time_to_notice)
    @is_noticed = true
  }

  fn begin(press: Press) {
    if @is_noticed { @deliberate.add(press) }
  }

  // A screen reader or a phone's Back button can ask for this with no press at all.
  fn close() {
    if @is_noticed { game.close_case() }
  }

  // The browser turns a key into a click or a request to close, and does so as it repeats or lifts
  // too. So a key that began too soon is held back at each of those events.
  fn hear_key(event: KeyEvent, is_new: Bool) {
    if not would_close(event.key) { return }
    if is_new { begin(:key(event.key)) }
    if not @deliberate.has(:key(event.key)) { event.prevent_default() }
  }

  <FocusKeepingDialog
    on.close={close()}
    on.keydown={hear_key(event, not event.repeat)}
    on.keyup={hear_key(event, false)}
    // A mouse has the same id for every press, so a press is forgotten wherever it lifts.
    on.pointerup={_ = @deliberate.swap_remove(:pointer(event.id))}
  >
    <CaseFile case={case}/>
    <footer>
      <span>"The clock is stopped."</span>
      <button
        id="carry-on"
        class="primary"
        class.waiting={not @is_noticed}
        autofocus
        // A click doesn't say when its press began, so a pointer is followed from down to up.
        on.pointerdown={if event.button == 0 { begin(:pointer(event.id)) }}
        on.pointerup={if @deliberate.has(:pointer(event.id)) { close() }}
        // A click that no pointer made comes from a key or a screen reader.
        on.click={if event.click_count == 0 { close() }}
      >
        "Carry on"
      </button>
    </footer>
  </FocusKeepingDialog>
}

// Enter and Space press whichever button has the focus, and that may be a trace's.
fn would_close(key: Str) -> Bool {
  if key is not "Enter" | " " { return key == "Escape" }
  Window.find("#carry-on", "").any(((_, has_focus)) => has_focus)
}

// Enter and Space close the case wherever the cook has clicked. So every click gives the focus back
// to Carry on, and only the keyboard can take it away.
view FocusKeepingDialog(on.close, children: view(), ...dialog) {
  fn restore_focus() { Window.focus("carry-on") }

  <dialog.AlertDialog
    ...
    class="sheet-of-paper"
    aria-label="The inspector's case"
    on.close={on.close()}
    // A press on the case's text, or outside the case, gives the focus to the dialog itself.
    on.focus={restore_focus()}
    // A click or a tap on a trace's button gives it to that button. A tap does so only after its
    // pointerup, but before the mouseup that the browser makes of it.
    on.mouseup={restore_focus()}
    // So does a right click, whose mouseup may go to the browser's menu instead.
    on.contextmenu={restore_focus()}
  >
    children()
  </dialog.AlertDialog>
}
