// A case that has just opened. That happens in the middle of a rush, so a press can close it only
// if it began after the first second, and a click outside never does.
import widgets/dialog
import ../rules/cases { Case }
import ../state/game
import ./case_file { CaseFile }

const time_to_notice = 1s

type Press = key(name: Text) | pointer(id: Int)

pub view CaseDialog(case: Case) {
  var is_noticed = false

  // The presses that began once the case had been noticed.
  var deliberate = Set<Press>()

  task wait_to_be_noticed {
    await sleep(time_to_notice)
    @is_noticed = true
  }

  fn begin(press: Press) {
    if @is_noticed { @deliberate.add(press) }
  }

  // The browser turns a key into a click or a request to close, as it repeats or lifts too.
  fn hold_back(event: KeyEvent) {
    if event.key is "Escape" | "Enter" | " " and not @deliberate.has(:key(event.key)) {
      event.prevent_default()
    }
  }

  fn key_down(event: KeyEvent) {
    if not event.repeat { begin(:key(event.key)) }
    hold_back(event)
  }

  // A screen reader or a phone's Back button can ask for this with no press at all.
  fn close() {
    if @is_noticed { game.close_case() }
  }

  // Enter and Space go to Carry on, so only the keyboard may take the focus from it. A click gives
  // the focus to a trace's button, or else to the dialog itself.
  fn restore_focus() { Window.focus("carry-on") }

  <dialog.AlertDialog
    class="sheet-of-paper"
    aria-label="The inspector's case"
    on.close={close()}
    on.keydown={if event.key == "Escape" { key_down(event) }}
    on.focus={restore_focus()}
    on.mouseup={restore_focus()}
    on.contextmenu={restore_focus()}
    on.pointerup={_ = @deliberate.swap_remove(:pointer(event.id))}
  >
    <CaseFile case={case}/>
    <footer>
      <span>"The clock is stopped."</span>
      <button
        id="carry-on"
        class="primary"
        class.waiting={not @is_noticed}
        autofocus
        on.keydown={key_down(event)}
        on.keyup={hold_back(event)}
        on.click={if event.click_count == 0 { close() }}
        on.pointerdown={if event.button == 0 { begin(:pointer(event.id)) }}
        on.pointerup={if @deliberate.has(:pointer(event.id)) { close() }}
      >
        "Carry on"
      </button>
    </footer>
  </dialog.AlertDialog>
}
