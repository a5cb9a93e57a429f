// A button that takes back the last of tonight's changes.
import ../state/player
import ../state/session
import ./clicks { is_single }

// A browser may count each half of a double tap as a first click. Stet then drops the second for
// this long, but only if it lands on a new control, as it does on "Take back".
const double_tap_ms = 500.0

pub view UndoButton(children: view(), ...button) {
  var undone_at: F64? = none

  fn undo(click: PointerEvent) {
    if not is_single(click) { return }
    if click.touch and @undone_at is some(time) and click.time_stamp - time < double_tap_ms {
      return
    }

    @undone_at = click.time_stamp
    player.undo()
  }

  <button disabled={not session.can_undo} on.click={undo(event)} ...>children()</button>
}
