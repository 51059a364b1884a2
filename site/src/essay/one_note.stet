// The first chapter, which shows on a keyboard how far each instrument sounds from what it reads.
import ../music/instrument { Instrument, quartet }
import ../music/interval
import ../music/key { Key }
import ../music/melody { Melody, Note }
import ../music/pitch { Letter, Pitch }
import ../sound/playback { PlayButton }
import ../sound/tones { Stand }
import ./chapter { Chapter }
import ./colors { color_of }
import ./portraits { Portrait }

table Request | label: Str          | outcome: Str {
  read_c      | "Everyone reads C"  | "One note on the page, and four different pitches in the room."
  sound_c     | "Everyone sounds C" | "Four different notes on the page, and one pitch in the room."
}

// Both requests fit on the keyboard's one octave, if they start from opposite ends of it.
const low_c = Pitch(:c, 4)
const high_c = Pitch(:c, 5)

const semitone_width = 35
const white_key_width = 60
const keyboard_width = 8 * white_key_width

var request = Request.read_c

fn written_for(player: Instrument) -> Pitch {
  match @request {
    :read_c => high_c
    :sound_c => low_c.transposed(player.transposition())
  }
}

fn stand_for(player: Instrument) -> Stand {
  note = Note { pitch: written_for(player), beats: 3, bar: 0 }
  page = Melody { key: Key { fifths: 0, mode: :major }, beats_per_bar: 3, notes: [note] }
  Stand { voice: :wind(player), page }
}

fn ask_for(next: Request) {
  @request = next
  playback.play(:chord, quartet.map(stand_for))
}

fn x_of(note: Pitch) -> Int {
  (note.height() - low_c.height()) * semitone_width + semitone_width / 2
}

pub view OneNote() {
  <Chapter number={1} title="Ask for a C, and get four answers">
    <p>
      "A flute is straightforward: the player reads C, and out comes the C that a piano would play. "
      "A clarinetist reads the same C, fingers it perfectly, and out comes B♭. A horn gives F, and an alto "
      "saxophone gives E♭. That’s all that a name such as " <i>"Clarinet in B♭"</i>
      " means. It’s the note that you hear when the player reads C. "
      "The gap is counted in semitones, and one semitone is the step from any piano key to the next."
    </p>
    <figure id="one-note" class="sheet">
      <div class="toolbar">
        <div class="segmented" role="group" aria-label="What to ask for">
          for choice in Request.all {
            <button type="button" aria-pressed={@request == choice} on.click={ask_for(choice)}>
              {choice.label}
            </button>
          }
        </div>
        <p class="legend">
          <span class="dot"></span>"reads"<span class="dot filled"></span>"sounds"
        </p>
      </div>
      for player in quartet { <Lane player={player}/> }
      <div class="lane"><Keyboard/></div>
      <figcaption>
        <p role="status">{@request.outcome}</p>
        <PlayButton
          cue={:chord}
          stands={quartet.map(stand_for)}
          label="Hear them together"
          class="primary"
        />
      </figcaption>
    </figure>
    <p>
      "Why put up with it? Clarinets and saxophones come in several sizes, and horns once changed size from "
      "piece to piece, with extra coils of tubing. If a written note always means the same fingering, a player "
      "can pick up any size and read at once. The arithmetic is left to whoever writes the part: "
      <b>"an instrument that sounds low must be written high, by exactly as much."</b>
    </p>
  </Chapter>
}

view Lane(player: Instrument) {
  live written = written_for(player)
  live heard = player.sounding(@written)

  <button
    type="button"
    class="plain lane {color_of(player)}"
    class.lit={playback.position_in([:chord, :one_note(player)]) is not none}
    aria-label="The {player.short_name} reads {@written.name()} and sounds {@heard.name()}"
    on.click={playback.play(:one_note(player), [stand_for(player)])}
  >
    <span class="player"><Portrait of={player}/>{player.family.title}</span>
    <svg viewBox="0 0 {keyboard_width} 54" aria-hidden="true">
      for semitone in 0..=12 {
        <path class="guide" d="M{semitone * semitone_width + semitone_width / 2} 0v54"/>
      }
      <g class="slide" style.transform="translate({x_of(@heard)}px, 27px)">
        if @written != @heard {
          <path class="arrow" d="M{x_of(@written) - x_of(@heard)} 0H19m7 -6l-7 6l7 6"/>
          <g class="read" transform="translate({x_of(@written) - x_of(@heard)} 0)">
            <circle r="15"/>
            <text y="5">{@written.name()}</text>
          </g>
        }
        <g class="heard"><circle r="15"/><text y="5">{@heard.name()}</text></g>
      </g>
    </svg>
    <span class="distance">
      if player.written_up == 0 {
        "Sounds just as it’s written"
      } else {
        "Sounds {interval.usual_name(player.written_up)} lower"
        <small>"{player.written_up} semitones"</small>
      }
    </span>
  </button>
}

// At their far ends a piano's keys are evenly spaced, so they line up with the lanes above.
view Keyboard() {
  live pressed = quartet.map(player => player.sounding(written_for(player)).height())

  <svg class="keyboard" viewBox="0 0 {keyboard_width} 84" aria-hidden="true">
    for i in 0..8 {
      white = Pitch { step: low_c.step + i, accidental: 0 }
      <rect
        class="white"
        class.pressed={@pressed.has(white.height())}
        x={i * white_key_width}
        width={white_key_width}
        height="83"
        rx="3"
      />
      <text x={i * white_key_width + white_key_width / 2} y="73">{white.name()}</text>
    }
    for letter in [Letter.d, :e, :g, :a, :b] {
      black = Pitch(letter, 4, accidental: -1)
      <rect
        class="black"
        class.pressed={@pressed.has(black.height())}
        x={x_of(black) - 16}
        width="32"
        height="50"
        rx="3"
      />
    }
  </svg>
}
