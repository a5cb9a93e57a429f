// The button for whatever changes the game, and the whole story of double clicks. Three things keep
// the second half of one from making a move that nobody chose.
//
// 1. The browser counts a double click's halves, wherever they land, and every MoveButton ignores
//    all but the first. The claims in app.stet prove that no handler makes a move without that.
// 2. A browser may count each half of a double tap as a first click. Stet then drops the second,
//    for half a second, if the first has put a new control under the finger, as "Take back" does
//    (`stet doc PAGES.unasked`). Most other buttons have simply gone by then.
// 3. Undo stays where it is, so it drops such a second tap itself. Rummage and the cards stay too,
//    but have no such timer, so they act on both.
import widgets/shortcuts
import ../state/player { Action }

// This is as long as Stet's own wait.
const double_tap_ms = 500.0

// It takes an Action and not a handler, since the prover wouldn't follow a click into a handler.
pub view MoveButton(does: Action, children: view(), ...button) {
  var undone_at: F64? = none

  fn press(click: PointerEvent) {
    if not is_single(click) { return }
    if does is :undo {
      if is_second_tap(click, @undone_at) { return }
      @undone_at = click.time_stamp
    }

    player.perform(does)
  }

  <button on.click={press(event)} ...>children()</button>
}

fn is_single(click: PointerEvent) -> Bool { click.click_count <= 1 }

fn is_second_tap(click: PointerEvent, last_press: F64?) -> Bool {
  click.touch and last_press is some(time) and click.time_stamp - time < double_tap_ms
}

// What has to come before each move. Any shortcut passes, because a key can't be half of a double
// click. Each press of one is meant to count, and commands.stet drops a held key's repeats.
pub spec fn is_fresh_press() -> Bool { is_single returned true or shortcuts.Listener.press called }
