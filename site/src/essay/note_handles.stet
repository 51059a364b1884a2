// Places the grips that lie over a staff's notes. What's done with them is in note_pointers.stet
// and note_keys.stet.
import ../engraving/layout { Frame }
import ../music/melody { Melody }
import ../music/tune
import ../sound/tones { Voice }
import ./draft
import ./note_keys
import ./note_pointers { FingerDrags, Notes }

// A handle's size, in the staff's units. It's only as big as a note, so that a finger anywhere else
// can scroll the page.
const handle_width = 28
const handle_height = 44

fn percent(units: Int, whole: Int) -> F64 { 100.0 * F64(units) / F64(whole) }

// The pixels from a line to the next space, going by the size of the handle that had this event.
fn step_height_at(event: PointerEvent) -> F64 {
  event.height * F64(layout.step_height) / F64(handle_height)
}

// `page` may be just one line of the tune, and then `first` is the position of its first note.
// A note that's touched is played by `voice`.
pub view NoteHandles(
  id: HtmlName,
  label: Str,
  page: Melody,
  first: Size,
  frame: Frame,
  voice: Voice,
  finger_drags: FingerDrags,
) {
  live notes = Notes { id: "{id}", voice, finger_drags }

  for i, x in layout.columns(page, frame).notes key i {
    position = first + i
    pitch = page.notes[i].pitch

    // `top` reaches the staff's top line, and the margin, which is a share of the width, goes on to
    // the note. Only the margin glides, so a handle stays on its note when the frame grows.
    <div
      id="{id}-{position}"
      class="handle"
      class.selected={draft.selected == position}
      class.scrolls={finger_drags.scrolls_from(position)}
      style.left="{percent(x, frame.width)}%"
      style.top="{percent(-frame.top, frame.height())}%"
      style.margin-top="{percent(layout.y_of(pitch.step), frame.width)}%"
      style.width="{percent(handle_width, frame.width)}%"
      style.height="{percent(handle_height, frame.height())}%"
      role="slider"
      tabindex={if draft.selected == position { 0 } else { -1 }}
      aria-label="{label}, note {position + 1}"
      aria-orientation="vertical"
      aria-valuemin={tune.lowest_degree}
      aria-valuemax={tune.highest_degree}
      aria-valuenow={draft.current.notes.get(position)?.degree}
      aria-valuetext={pitch.full_name()}
      on.pointerdown={note_pointers.press(@notes, position, step_height_at(event), event)}
      on.pointermove={note_pointers.move(@notes, event)}
      on.pointerup={note_pointers.lift(@notes, position, event)}
      on.pointercancel={note_pointers.cancel(@notes, event)}
      on.keydown={note_keys.press(id, position, voice, event)}
    ></div>
  }
}
