// The fifth chapter: the whole score, in any key.
import icons { Icon }
import ../engraving/layout
import ../engraving/staff { Staff }
import ../music/instrument { Instrument, Stray, quartet }
import ../music/interval
import ../music/melody { Melody }
import ../music/part { Part }
import ../music/tune { Direction, Octave }
import ../sound/playback { PlayButton }
import ../sound/tones { Voice }
import ./chapter { Chapter }
import ./colors { color_of }
import ./draft
import ./key_spiral { KeySpiral }
import ./note_handles { NoteHandles }
import ./portraits { Portrait }
import ./remarks { Announcement, Remarks }
import ./screen
import ./steady_score { SteadyControls, SteadyLine, SteadyScore, SteadySwitch }
import ./undo_controls { RedoButton, UndoButton }
import ./wording

var is_transposed_back = false

live signature_room =
  layout.signature_room([draft.concert] + quartet.map(player => shown(draft.part_for(player))))

fn shown(written: Part) -> Melody {
  if @is_transposed_back { written.transposed_back() } else { written.page }
}

pub view Score() {
  <Chapter number={5} title="Change the key">
    <p>
      "Moving a tune changes its key signature too. Each step clockwise round this spiral adds a sharp or "
      "takes away a flat, and the players keep their places: the horn is always one step ahead of the flute, "
      "the clarinet two, and the saxophone three. That’s why wind bands love flat keys."
    </p>
    <p>
      "Pick a key, and watch a sharp in one part turn into a natural in another. Try five sharps or more, and "
      "try another octave. You can drag a note on any of these staves, and the other four will follow. "
      "With a finger, tap a note to select it before you drag it, since a swipe from any other note scrolls "
      "the page."
    </p>
    <p>
      "If a note is just out of someone’s range, "
      <i>"Semitone down"</i>
      " or "
      <i>"Semitone up"</i>
      " may be all that it takes. Each moves every note to the next key of the piano, and finds the "
      "new signature for you."
    </p>
    <SteadyScore class="sheet">
      <Controls/>
      <div class="staves">
        <ConcertLine/>
        for player in quartet { <PartLine player={player}/> }
      </div>
    </SteadyScore>
    <p>
      "Now and then you’ll meet an E♯, where a plain F would sound the same. It isn’t pedantry. Every note in "
      "a part moves by the same number of letters, as well as the same number of semitones, so a scale still "
      "looks like a scale. It also means that nothing is lost: choose " <i>"Transposed back"</i>
      ", and all four parts return to your tune, spelled just as you left it."
    </p>
  </Chapter>
}

view Controls() {
  <SteadyControls class="controls">
    <KeySpiral/>
    <p class="aside">"Each colored ring marks the key that one player reads."</p>
    <div class="pair">
      <SemitoneButton by={-1}><Icon name={icons.chevron_down}/>"Semitone down"</SemitoneButton>
      <SemitoneButton by={1}><Icon name={icons.chevron_up}/>"Semitone up"</SemitoneButton>
      <OctaveButton by={-1}><Icon name={icons.arrow_down}/>"Octave down"</OctaveButton>
      <OctaveButton by={1}><Icon name={icons.arrow_up}/>"Octave up"</OctaveButton>
      <UndoButton/>
      <RedoButton/>
    </div>
    <div class="segmented" role="group" aria-label="How to show the parts">
      <button
        type="button"
        aria-pressed={not @is_transposed_back}
        on.click={@is_transposed_back = false}
      >
        "As written"
      </button>
      <button
        type="button"
        aria-pressed={@is_transposed_back}
        on.click={@is_transposed_back = true}
      >
        "Transposed back"
      </button>
    </div>
    <SteadySwitch
      id="respelling"
      checked={draft.spelling == :simpler}
      on.change={draft.set_spelling(if checked { :simpler } else { :strict })}
    >
      "Respell a part if it has a simpler key"
    </SteadySwitch>
    <PlayButton
      cue={:score}
      stands={quartet.map(player => draft.stand_for(:wind(player)))}
      label="Hear all four parts"
      class="primary"
    />
  </SteadyControls>
}

view SemitoneButton(by: Direction, children: view()) {
  <button
    type="button"
    disabled={not draft.can_move_a_semitone(by)}
    on.click={draft.move_a_semitone(by)}
  >
    children()
  </button>
}

view OctaveButton(by: Int, children: view()) {
  live next = Octave.of(draft.current.octave + by)

  <button
    type="button"
    disabled={@next is none}
    on.click={if @next is some(octave) { draft.set_octave(octave) }}
  >
    children()
  </button>
}

view ConcertLine() {
  <SteadyLine id="line-concert" class="line">
    <Heading name="Concert pitch" page={draft.concert} voice={:piano}/>
    <Music
      id="concert"
      label="Concert pitch"
      page={draft.concert}
      settled={draft.settled}
      voice={:piano}
    />
    <Announcement
      text={wording.announcement(part.transpose(draft.concert, interval.unison, :strict))}
    />
  </SteadyLine>
}

view PartLine(player: Instrument) {
  live written = draft.part_for(player)

  // The remarks wait for the end of a drag, since a new one would push the staves below it down.
  live settled = draft.settled_part_for(player)

  // A staff that's transposed back shows neither the part's key nor its written notes.
  live announcement = if @is_transposed_back { none } else { wording.announcement(@settled) }
  live warnings = if @is_transposed_back {
    wording.range_warnings_as_written(player, @settled.page)
  } else {
    wording.range_warnings(player, @settled.page)
  }

  <SteadyLine id="line-{player.name}" class="line {color_of(player)}">
    <Heading name={player.part_name} page={shown(@written)} voice={:wind(player)}/>
    <Music
      id="part-{player.name}"
      label={player.part_name}
      page={shown(@written)}
      settled={shown(@settled)}
      voice={:wind(player)}
      strays={player.strays(@written.page)}
    />
    <Remarks announcement={@announcement} warnings={@warnings}/>
  </SteadyLine>
}

view Heading(name: Str, page: Melody, voice: Voice) {
  <div class="heading">
    if voice is :wind(player) { <Portrait of={player}/> }
    <b>{name}</b>
    <span class="key-name">"{page.key.name()}, {page.key.signature_name()}"</span>
    <PlayButton
      cue={:solo(voice)}
      stands={[draft.stand_for(voice)]}
      label="Hear"
      aria-label="Hear {name}"
      class="ghost small"
    />
  </div>
}

// `page` is what's drawn, and `settled` is what it was before any drag.
view Music(
  id: HtmlName,
  label: Str,
  page: Melody,
  settled: Melody,
  voice: Voice,
  strays: List<Stray> = [],
) {
  live frame = layout.frame_for([settled], screen.staff_width(@signature_room), @signature_room)

  <div class="handled">
    <Staff
      melody={page}
      frame={@frame}
      label={label}
      strays={strays}
      sounding={playback.position_in([:score, :solo(voice)])}
    />
    <NoteHandles
      id={id}
      label={label}
      page={page}
      first={0}
      frame={@frame}
      voice={voice}
      needs_a_tap={true}
    />
  </div>
}
