// The keys and the buttons that undo and redo. The second chapter and the score each have the
// buttons, and they share one history.
import icons { Icon }
import widgets/shortcuts
import ./draft

type Step = back | forward

fn step_for(event: KeyEvent) -> Step? {
  match try shortcuts.keys_of(event) {
    "mod+z" => :back
    "mod+shift+z" | "mod+y" => :forward
    else => none
  }
}

pub fn is_shortcut(event: KeyEvent) -> Bool { step_for(event) is not none }

pub fn press_key(event: KeyEvent) {
  step = step_for(event) else return
  match step {
    :back => draft.go_back()
    :forward => draft.go_forward()
  }

  event.prevent_default()
}

pub view UndoButton(...button) {
  <button type="button" disabled={not draft.can_undo} on.click={draft.go_back()} ...>
    <Icon name={icons.undo_2}/>"Undo"
  </button>
}

pub view RedoButton(...button) {
  <button type="button" disabled={not draft.can_redo} on.click={draft.go_forward()} ...>
    <Icon name={icons.redo_2}/>"Redo"
  </button>
}
