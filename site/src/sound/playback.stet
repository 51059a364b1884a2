// What's being played now. Only one thing plays at a time, so that no clash is an accident.
import icons { Icon }
import ../music/instrument { Instrument }
import ./synthesizer { Speaker }
import ./tones { Stand, Voice }

// Which of the page's performances this is, so that only its own button and staves light up.
pub type Cue =
  | opening
  | opening_quartet
  | one_note(Instrument)
  | chord
  | touched_note
  | tune
  | guess
  | rehearsal
  | score
  | solo(Voice)
  | part_in_hand
  | part_needed

// `position` is the note that's sounding.
data Progress { cue: Cue, position: Int }

var progress: Progress? = none

// The note that's sounding, if one of these is being played.
pub fn position_in(cues: [Cue]) -> Int? {
  now = try @progress
  if cues.has(now.cue) { now.position } else { none }
}

// All the pages have the same rhythm, so the first one keeps the time.
pub action play(cue: Cue, stands: List<Stand>) {
  restart if running

  claim Speaker.play.calls.size <= 1

  Speaker.silence()
  Speaker.play(stands.flat_map(stand => stand.tones()))
  for position, note in stands[0].page.notes {
    @progress = Progress { cue, position }
    await sleep(tones.beat * note.beats)
  }

  @progress = none
}

pub fn play_note(stand: Stand, position: Size) {
  play(:touched_note, [Stand { ..stand, page: stand.page.excerpt(position, position + 1) }])
}

pub fn stop() {
  play.stop()
  @progress = none
  Speaker.silence()
}

// While its performance is going on, this button stops it.
pub view PlayButton(cue: Cue, stands: List<Stand>, label: Str, ...button) {
  live is_playing = position_in([cue]) is not none

  <button
    type="button"
    aria-pressed={@is_playing}
    on.click={if @is_playing { stop() } else { play(cue, stands) }}
    ...
  >
    <Icon name={if @is_playing { icons.square } else { icons.play }}/>
    <span>{label}</span>
  </button>
}
