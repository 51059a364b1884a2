// The grips that lie over a staff's notes, so that they can be dragged, or moved with the keys.
import ../engraving/layout { Frame }
import ../music/melody { Melody }
import ../music/tune
import ../sound/tones { Voice }
import ./draft

// A handle's size, in the staff's units. It's only as big as a note, so that a finger anywhere else
// can scroll the page.
const handle_width = 28
const handle_height = 44

// A finger that's lifted within this many pixels of where it landed has tapped.
const tap_slip = 15.0

data Landing { pointer: Int, x: F64, y: F64 }

fn Landing.is_tapped_by(self, lift: PointerEvent) -> Bool {
  lift.id == @pointer and max((lift.client_x - @x).abs(), (lift.client_y - @y).abs()) <= tap_slip
}

fn percent(units: Int, whole: Int) -> F64 { 100.0 * F64(units) / F64(whole) }

// `page` may be just one line of the tune, and then `first` is the position of its first note.
// A note that's touched is played by `voice`. Nobody can tell a swipe from a drag, so if it
// `needs_a_tap`, a finger drags only the selected note, and the others let it scroll the page.
pub view NoteHandles(
  id: HtmlName,
  label: Str,
  page: Melody,
  first: Size,
  frame: Frame,
  voice: Voice,
  needs_a_tap: Bool = false,
) {
  // A finger that came down on a note which it can't drag.
  var landing: Landing? = none

  fn lets_a_finger_scroll(position: Size) -> Bool { needs_a_tap and draft.selected != position }

  fn pick_up(position: Size, event: PointerEvent) {
    if event.button != 0 { return }
    if event.touch and lets_a_finger_scroll(position) {
      @landing = Landing { pointer: event.id, x: event.client_x, y: event.client_y }
      return
    }

    @landing = none
    step_height = event.height * F64(layout.step_height) / F64(handle_height)
    draft.begin_drag(position, draft.Grip { pointer: event.id, y: event.client_y, step_height })
    draft.sound_selected(voice)
  }

  fn follow(event: PointerEvent) {
    if not draft.is_dragged_by(event.id) { return }
    before = draft.current
    draft.drag_to(event.client_y)
    if draft.current != before { draft.sound_selected(voice) }
  }

  fn let_go(position: Size, event: PointerEvent) {
    if draft.is_dragged_by(event.id) { draft.end_drag() }
    if @landing is some(landing) and landing.is_tapped_by(event) {
      // Another finger may be dragging the note that was selected.
      draft.end_drag()
      draft.select(position)
      draft.sound_selected(voice)
    }
  }

  fn go_to(position: Int) {
    draft.select(position.clamp(0, draft.current.notes.size - 1))
    Window.focus("{id}-{draft.selected}")
  }

  fn press_key(position: Size, event: KeyEvent) {
    draft.select(position)
    match event.key {
      "ArrowUp" => draft.move_selected(1)
      "ArrowDown" => draft.move_selected(-1)
      "ArrowLeft" => go_to(position - 1)
      "ArrowRight" => go_to(position + 1)
      "Escape" => draft.cancel_drag()
      "Enter" | " " => {}
      else => return
    }

    event.prevent_default()
    draft.sound_selected(voice)
  }

  for i, x in layout.columns(page, frame).notes key i {
    position = first + i
    pitch = page.notes[i].pitch

    // `top` reaches the staff's top line, and the margin, which is a share of the width, goes on to
    // the note. Only the margin glides, so a handle stays on its note when the frame grows.
    <div
      id="{id}-{position}"
      class="handle"
      class.selected={draft.selected == position}
      class.scrolls={lets_a_finger_scroll(position)}
      style.left="{percent(x, frame.width)}%"
      style.top="{percent(-frame.top, frame.height())}%"
      style.margin-top="{percent(layout.y_of(pitch.step), frame.width)}%"
      style.width="{percent(handle_width, frame.width)}%"
      style.height="{percent(handle_height, frame.height())}%"
      role="slider"
      tabindex={if draft.selected == position { 0 } else { -1 }}
      aria-label="{label}, note {position + 1}"
      aria-orientation="vertical"
      aria-valuemin={tune.lowest_degree}
      aria-valuemax={tune.highest_degree}
      aria-valuenow={draft.current.notes.get(position)?.degree}
      aria-valuetext={pitch.full_name()}
      on.pointerdown={pick_up(position, event)}
      on.pointermove={follow(event)}
      on.pointerup={let_go(position, event)}
      on.pointercancel={if draft.is_dragged_by(event.id) { draft.cancel_drag() }}
      on.keydown={press_key(position, event)}
    ></div>
  }
}
