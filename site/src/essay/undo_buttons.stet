// The second chapter and the score each have these, and they share one history.
import icons { Icon }
import ./draft

pub view UndoButton(...button) {
  <button type="button" disabled={not draft.can_undo} on.click={draft.go_back()} ...>
    <Icon name={icons.undo_2}/>"Undo"
  </button>
}

pub view RedoButton(...button) {
  <button type="button" disabled={not draft.can_redo} on.click={draft.go_forward()} ...>
    <Icon name={icons.redo_2}/>"Redo"
  </button>
}
