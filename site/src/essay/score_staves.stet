// The score's five staves: the tune at concert pitch, and each player's part.
import ../engraving/layout
import ../engraving/staff { Staff }
import ../music/instrument { Instrument, Stray, quartet }
import ../music/melody { Melody }
import ../music/part { Part }
import ../sound/playback { PlayButton }
import ../sound/tones { Voice }
import ./colors { color_of }
import ./draft
import ./headed_staff { Heading }
import ./note_handles { NoteHandles }
import ./remarks { Announcement, Remarks }
import ./score_controls
import ./steady_score { SteadyLine }
import ./wording

live signature_room =
  layout.signature_room([draft.concert] + quartet.map(player => shown(draft.part_for(player))))

fn shown(written: Part) -> Melody {
  if score_controls.is_transposed_back { written.transposed_back() } else { written.page }
}

pub view ScoreStaves() {
  <div class="staves">
    <ConcertLine/>
    for player in quartet { <PartLine player={player}/> }
  </div>
}

view ConcertLine() {
  <SteadyLine id="line-concert">
    <Heading title="Concert pitch" in_key={draft.concert.key}>
      <SoloButton name="Concert pitch" voice={:piano}/>
    </Heading>
    <Music
      id="concert"
      label="Concert pitch"
      page={draft.concert}
      settled={draft.settled}
      voice={:piano}
    />
    <Announcement text={wording.announcement(part.at_concert_pitch(draft.concert))}/>
  </SteadyLine>
}

view PartLine(player: Instrument) {
  live written = draft.part_for(player)

  // The remarks wait for the end of a drag, since a new one would push the staves below it down.
  live settled = draft.settled_part_for(player)

  // A staff that's transposed back shows neither the part's key nor its written notes.
  live announcement = if score_controls.is_transposed_back {
    none
  } else {
    wording.announcement(@settled)
  }

  live warnings = if score_controls.is_transposed_back {
    wording.range_warnings_as_written(player, @settled.page)
  } else {
    wording.range_warnings(player, @settled.page)
  }

  <SteadyLine id="line-{player.name}" class="ruled {color_of(player)}">
    <Heading title={player.part_name} in_key={shown(@written).key} portrait={player}>
      <SoloButton name={player.part_name} voice={:wind(player)}/>
    </Heading>
    <Music
      id="part-{player.name}"
      label={player.part_name}
      page={shown(@written)}
      settled={shown(@settled)}
      voice={:wind(player)}
      strays={player.strays(@written.page)}
    />
    <Remarks announcement={@announcement} warnings={@warnings}/>
  </SteadyLine>
}

view SoloButton(name: Str, voice: Voice) {
  <PlayButton
    cue={:solo(voice)}
    stands={[draft.stand_for(voice)]}
    label="Hear"
    aria-label="Hear {name}"
    class="ghost small"
  />
}

// `page` is what's drawn, and `settled` is what it was before any drag.
view Music(
  id: HtmlName,
  label: Str,
  page: Melody,
  settled: Melody,
  voice: Voice,
  strays: List<Stray> = [],
) {
  live frame = headed_staff.frame_for(settled, @signature_room)

  <div class="handled">
    <Staff
      melody={page}
      frame={@frame}
      label={label}
      strays={strays}
      sounding={playback.position_in([:score, :solo(voice)])}
    />
    <NoteHandles
      id={id}
      label={label}
      page={page}
      first={0}
      frame={@frame}
      voice={voice}
      finger_drags={:selected_note}
    />
  </div>
}
