// The controls beside the score, which change its key, its octave and how its parts are shown.
import icons { Icon }
import ../music/instrument { quartet }
import ../music/tune { Direction, Octave }
import ../sound/playback { PlayButton }
import ./draft
import ./key_spiral { KeySpiral }
import ./steady_score { SteadyControls, SteadySwitch }
import ./undo_controls { RedoButton, UndoButton }

// This isn't in the draft, so that undoing leaves it alone.
pub var is_transposed_back = false

pub view ScoreControls() {
  <SteadyControls class="controls">
    <KeySpiral/>
    <p class="aside">"Each colored ring marks the key that one player reads."</p>
    <div class="pair">
      <SemitoneButton by={-1}><Icon name={icons.chevron_down}/>"Semitone down"</SemitoneButton>
      <SemitoneButton by={1}><Icon name={icons.chevron_up}/>"Semitone up"</SemitoneButton>
      <OctaveButton by={-1}><Icon name={icons.arrow_down}/>"Octave down"</OctaveButton>
      <OctaveButton by={1}><Icon name={icons.arrow_up}/>"Octave up"</OctaveButton>
      <UndoButton/>
      <RedoButton/>
    </div>
    <div class="segmented" role="group" aria-label="How to show the parts">
      <button
        type="button"
        aria-pressed={not @is_transposed_back}
        on.click={@is_transposed_back = false}
      >
        "As written"
      </button>
      <button
        type="button"
        aria-pressed={@is_transposed_back}
        on.click={@is_transposed_back = true}
      >
        "Transposed back"
      </button>
    </div>
    <SteadySwitch
      id="respelling"
      checked={draft.spelling == :simpler}
      on.change={draft.set_spelling(if checked { :simpler } else { :strict })}
    >
      "Respell a part if it has a simpler key"
    </SteadySwitch>
    <PlayButton
      cue={:score}
      stands={quartet.map(player => draft.stand_for(:wind(player)))}
      label="Hear all four parts"
      class="primary"
    />
  </SteadyControls>
}

view SemitoneButton(by: Direction, children: view()) {
  <button
    type="button"
    disabled={not draft.can_move_a_semitone(by)}
    on.click={draft.move_a_semitone(by)}
  >
    children()
  </button>
}

view OctaveButton(by: Int, children: view()) {
  live next = Octave.of(draft.current.octave + by)

  <button
    type="button"
    disabled={@next is none}
    on.click={if @next is some(octave) { draft.set_octave(octave) }}
  >
    children()
  </button>
}
