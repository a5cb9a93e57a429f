// A button that takes back the last of tonight's changes.
import ../state/session
import ./move_button { MoveButton }

pub view UndoButton(children: view(), ...button) {
  <MoveButton disabled={not session.can_undo} does={:undo} ...>children()</MoveButton>
}
