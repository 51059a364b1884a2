// What a mouse, a pen and a finger each do to a note.
import ../sound/tones { Voice }
import ./draft

// A finger that's lifted within this many pixels of where it landed has tapped.
const tap_slip = 15.0

// Which of a staff's notes a finger can drag. Nobody can tell a swipe from a drag, so in the score,
// which fills a phone's window, a finger on any note but the selected one scrolls the page.
pub type FingerDrags = any_note | selected_note

pub fn FingerDrags.scrolls_from(self, position: Size) -> Bool {
  self == :selected_note and draft.selected != position
}

type Device = mouse | pen | finger

fn device_of(event: PointerEvent) -> Device {
  if event.touch { :finger } else if event.pen { :pen } else { :mouse }
}

// A finger that doesn't pick a note up can still tap it. A pen always does, though on a screen that
// scrolls for a pen, the browser then cancels the drag wherever a finger would scroll.
table picks_up_at_once(device: Device, finger_would_scroll: Bool) -> Bool {
  :mouse  | _     => true
  :pen    | _     => true
  :finger | false => true
  :finger | true  => false
}

// Where a finger came down on a note that it can't drag.
data Landing { pointer: Int, x: F64, y: F64 }

fn Landing.is_near(self, event: PointerEvent) -> Bool {
  max((event.client_x - @x).abs(), (event.client_y - @y).abs()) <= tap_slip
}

// A staff has at most one, under its id. That lasts until the finger is lifted or starts to scroll,
// or until another pointer comes down on one of that staff's notes.
var landings = Map<Text, Landing>()

// One staff's notes, which `voice` plays when they're touched.
pub data Notes { id: Text, voice: Voice, finger_drags: FingerDrags }

// `step_height` is how many pixels there are from a line to the next space.
pub fn press(notes: Notes, position: Size, step_height: F64, event: PointerEvent) {
  // A mouse's other buttons do nothing, and nor do a pen's.
  if event.button != 0 { return }

  if picks_up_at_once(device_of(event), notes.finger_drags.scrolls_from(position)) {
    _ = @landings.swap_remove(notes.id)
    draft.begin_drag(position, draft.Grip { pointer: event.id, y: event.client_y, step_height })
    draft.sound_selected(notes.voice)
  } else {
    @landings[notes.id] = Landing { pointer: event.id, x: event.client_x, y: event.client_y }
  }
}

pub fn move(notes: Notes, event: PointerEvent) {
  if not draft.is_dragged_by(event.id) { return }
  before = draft.current
  draft.drag_to(event.client_y)
  if draft.current != before { draft.sound_selected(notes.voice) }
}

pub fn lift(notes: Notes, position: Size, event: PointerEvent) {
  if take_landing(notes, event.id) is some(landing) and landing.is_near(event) {
    tap(notes, position)
  } else if draft.is_dragged_by(event.id) {
    draft.end_drag()
  }
}

// The browser has taken this pointer over, usually to scroll.
pub fn cancel(notes: Notes, event: PointerEvent) {
  _ = take_landing(notes, event.id)
  if draft.is_dragged_by(event.id) { draft.cancel_drag() }
}

fn take_landing(notes: Notes, pointer: Int) -> Landing? {
  if @landings.get(notes.id)?.pointer == pointer { @landings.swap_remove(notes.id) } else { none }
}

// Another finger may be dragging the note that was selected, and a tap takes over from it.
fn tap(notes: Notes, position: Size) {
  draft.end_drag()
  draft.select(position)
  draft.sound_selected(notes.voice)
}
