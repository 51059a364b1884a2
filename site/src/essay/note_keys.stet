// What the keys do to a note that has the focus.
import ../sound/tones { Voice }
import ./draft

// `handles` is what the ids of this staff's handles begin with.
pub fn press(handles: HtmlName, position: Size, voice: Voice, event: KeyEvent) {
  draft.select(position)
  match event.key {
    "ArrowUp" => draft.move_selected(1)
    "ArrowDown" => draft.move_selected(-1)
    "ArrowLeft" => go_to(handles, position - 1)
    "ArrowRight" => go_to(handles, position + 1)
    "Escape" => draft.cancel_drag()
    "Enter" | " " => {}
    else => return
  }

  event.prevent_default()
  draft.sound_selected(voice)
}

fn go_to(handles: HtmlName, position: Int) {
  draft.select(position.clamp(0, draft.current.notes.size - 1))
  Window.focus("{handles}-{draft.selected}")
}
