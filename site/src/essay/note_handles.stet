// The grips that lie over a staff's notes, so that they can be dragged, or moved with the keys.
import ../engraving/layout { Frame }
import ../music/melody { Melody }
import ../music/tune
import ../sound/tones { Voice }
import ./draft

// A handle's size, in the staff's units. It's only as big as a note, so that a finger anywhere else
// can scroll the page.
const handle_width = 28
const handle_height = 44

fn percent(units: Int, whole: Int) -> F64 { 100.0 * F64(units) / F64(whole) }

// `page` may be just one line of the tune, and then `first` is the position of its first note.
// A note that's touched is played by `voice`.
pub view NoteHandles(
  id: HtmlName,
  label: Str,
  page: Melody,
  first: Size,
  frame: Frame,
  voice: Voice,
) {
  fn pick_up(position: Size, event: PointerEvent) {
    if event.button != 0 { return }
    step_height = event.height * F64(layout.step_height) / F64(handle_height)
    draft.begin_drag(position, draft.Grip { pointer: event.id, y: event.client_y, step_height })
    draft.sound_selected(voice)
  }

  fn follow(event: PointerEvent) {
    if not draft.is_held_by(event.id) { return }
    before = draft.current
    draft.drag_to(event.client_y)
    if draft.current != before { draft.sound_selected(voice) }
  }

  fn go_to(position: Int) {
    draft.select(position.clamp(0, draft.current.notes.size - 1))
    Window.focus("{id}-{draft.selected}")
  }

  fn press_key(position: Size, event: KeyEvent) {
    draft.select(position)
    match event.key {
      "ArrowUp" => draft.move_selected(1)
      "ArrowDown" => draft.move_selected(-1)
      "ArrowLeft" => go_to(position - 1)
      "ArrowRight" => go_to(position + 1)
      "Escape" => draft.cancel_drag()
      "Enter" | " " => {}
      else => return
    }

    event.prevent_default()
    draft.sound_selected(voice)
  }

  for i, x in layout.columns(page, frame).notes key i {
    position = first + i
    pitch = page.notes[i].pitch

    // `top` reaches the staff's top line, and the margin, which is a share of the width, goes on to
    // the note. Only the margin glides, so a handle stays on its note when the frame grows.
    <div
      id="{id}-{position}"
      class="handle"
      class.selected={draft.selected == position}
      style.left="{percent(x, frame.width)}%"
      style.top="{percent(-frame.top, frame.height())}%"
      style.margin-top="{percent(layout.y_of(pitch.step), frame.width)}%"
      style.width="{percent(handle_width, frame.width)}%"
      style.height="{percent(handle_height, frame.height())}%"
      role="slider"
      tabindex={if draft.selected == position { 0 } else { -1 }}
      aria-label="{label}, note {position + 1}"
      aria-orientation="vertical"
      aria-valuemin={tune.lowest_degree}
      aria-valuemax={tune.highest_degree}
      aria-valuenow={draft.current.notes.get(position)?.degree}
      aria-valuetext={pitch.full_name()}
      on.pointerdown={pick_up(position, event)}
      on.pointermove={follow(event)}
      on.pointerup={if draft.is_held_by(event.id) { draft.end_drag() }}
      on.pointercancel={if draft.is_held_by(event.id) { draft.cancel_drag() }}
      on.keydown={press_key(position, event)}
    ></div>
  }
}
