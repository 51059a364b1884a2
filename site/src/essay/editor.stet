// The second chapter, in which the reader reshapes a tune.
import icons { Icon }
import ../engraving/layout
import ../engraving/staff { Staff }
import ../music/songbook { Song }
import ../music/tune { Inflection, ScaleNote }
import ../sound/playback { PlayButton }
import ./chapter { Chapter }
import ./draft
import ./note_handles { NoteHandles }
import ./screen
import ./undo_controls { RedoButton, UndoButton }

const inflections: List<Inflection> = [-1, 0, 1]

// The positions at which each line starts and ends. A phone gets two bars to a line, so that a
// finger can tell the notes apart.
fn lines() -> List<(Size, Size)> {
  notes = draft.concert.notes
  if screen.is_narrow and notes.find_where(note => note.bar == 2) is some(middle) {
    return [(0, middle), (middle, notes.size)]
  }

  [(0, notes.size)]
}

// A note that goes to another line gets a new handle, which wouldn't hear that it was let go.
task let_go_on_new_lines {
  restart on screen.is_narrow

  draft.end_drag()
}

pub view Editor() {
  <Chapter number={2} title="Make a tune of your own">
    <p>
      "This staff shows what the audience should hear, which musicians call "
      <i>"concert pitch"</i> ". "
      "Drag any note up or down, or start from another tune. The rest of this page will use whatever you "
      "leave here."
    </p>
    <figure id="editor" class="sheet">
      <div class="toolbar">
        <label class="song">
          "Start from"
          <select value={draft.song} on.change={draft.start_from(value)}>
            for song in Song.all { <option value={song.name}>{song.title}</option> }
          </select>
        </label>
        <div class="row">
          <UndoButton class="ghost"/>
          <RedoButton class="ghost"/>
          <button
            type="button"
            class="ghost"
            disabled={draft.current == draft.song.tune()}
            on.click={draft.start_from(draft.song)}
          >
            <Icon name={icons.rotate_ccw}/>"Start over"
          </button>
        </div>
      </div>
      for (first, end) in lines() key first { <Line first={first} end={end}/> }
      <figcaption>
        <NoteControls/>
        <PlayButton
          cue={:tune}
          stands={[draft.stand_for(:piano)]}
          label="Hear your tune"
          class="primary"
        />
      </figcaption>
    </figure>
  </Chapter>
}

view Line(first: Size, end: Size) {
  live page = draft.concert.excerpt(first, end)

  // This has room for any note, so that the buttons below the staff stay still while one is moved.
  live frame = layout.frame_for(
    [draft.current.compass()],
    if screen.is_narrow { 360 } else { 640 },
    layout.signature_room([@page]),
    margin: 32,
  )

  <div class="handled">
    <Staff
      melody={@page}
      frame={@frame}
      label="Your tune"
      sounding={playback.position_in([:tune]).map(it => it - first)}
      has_time_signature={first == 0}
    />
    <NoteHandles
      id="tune"
      label="Your tune"
      page={@page}
      first={first}
      frame={@frame}
      voice={:piano}
      finger_drags={:any_note}
    />
  </div>
}

view NoteControls() {
  live note = draft.current.notes[draft.selected]

  fn move(steps: Int) {
    draft.move_selected(steps)
    draft.sound_selected(:piano)
  }

  <div class="row">
    <span>"Note {draft.selected + 1}"</span>
    <button
      type="button"
      class="icon"
      aria-label="Move the note down"
      disabled={@note.degree == tune.lowest_degree}
      on.click={move(-1)}
    >
      <Icon name={icons.arrow_down}/>
    </button>
    <button
      type="button"
      class="icon"
      aria-label="Move the note up"
      disabled={@note.degree == tune.highest_degree}
      on.click={move(1)}
    >
      <Icon name={icons.arrow_up}/>
    </button>
    <div class="segmented" role="group" aria-label="Lower or raise the note by a semitone">
      for inflection in inflections {
        <button
          type="button"
          aria-pressed={@note.inflection == inflection}
          on.click={
            draft.inflect_selected(inflection)
            draft.sound_selected(:piano)
          }
        >
          {draft.current.pitch_of(ScaleNote { ..@note, inflection }).name()}
        </button>
      }
    </div>
  </div>
}
