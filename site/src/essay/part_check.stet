// The last chapter's figure, which tells a customer whether the part in her hand will do.
import ../engraving/layout
import ../engraving/staff { Staff }
import ../music/instrument { Instrument }
import ../music/verdict
import ../sound/playback { Cue, PlayButton }
import ../sound/tones { Stand }
import ./colors { color_of }
import ./draft
import ./headed_staff { Heading }
import ./portraits { Portrait }
import ./remarks { Remarks }
import ./wording

// These aren't in the draft, so that undoing leaves them alone.
var player = Instrument.clarinet
var owner = Instrument.a_clarinet

live answer = verdict.on_part(@player, @owner, draft.settled)
live suited = verdict.players_suited(@owner, draft.settled)

live signature_room =
  layout.signature_room([@owner, @player].map(it => draft.settled_part_for(it).page))

// This figure's sound would no longer match it, but another chapter's can go on.
fn choose(next_player: Instrument, next_owner: Instrument) {
  if playback.position_in([:part_in_hand, :part_needed]) is not none { playback.stop() }
  @player = next_player
  @owner = next_owner
}

fn named(instruments: [Instrument]) -> Text {
  wording.listed(instruments.map(it => Text(it.part_name)))
}

pub view PartCheck() {
  <figure id="part-check" class="sheet">
    <div class="choices">
      <Choice label="I play" chosen={@player} on.choose={choose(value, @owner)}/>
      <Choice label="The part says" chosen={@owner} on.choose={choose(@player, value)}/>
    </div>
    <p class="answer" class.will-do={@answer == :yes} role="status">{wording.answer(@answer)}</p>
    <dl>
      <dt>"Look for"</dt>
      <dd>{named(verdict.parts_at_pitch(@player))}</dd>
      <dt>"This part suits"</dt>
      <dd>
        if @suited.is_empty() { "nobody here, for this tune" } else { {named(@suited)} }
      </dd>
    </dl>
    <p class="aside">"In a band set, another instrument’s part may carry a different line."</p>
    <PartToTry
      id="part-in-hand"
      title="The part in your hand"
      written_for={@owner}
      cue={:part_in_hand}
    />
    if @answer is :wrong_key(_) | :wrong_octave(_) {
      <PartToTry
        id="part-needed"
        title="The part you need"
        written_for={@player}
        cue={:part_needed}
      />
    }
  </figure>
}

view Choice(label: Str, chosen: Instrument, on.choose: Instrument) {
  <div class="choice {color_of(chosen)}">
    <Portrait of={chosen}/>
    <label>
      {label}
      <select value={chosen} on.change={on.choose(value)}>
        for choice in Instrument.all { <option value={choice.name}>{choice.part_name}</option> }
      </select>
    </label>
  </div>
}

// Whoever the part was written for, it's played on her instrument and held to her limits.
view PartToTry(id: HtmlName, title: Str, written_for: Instrument, cue: Cue) {
  live reading = draft.settled_part_for(written_for)
  live page = @reading.page
  live frame = headed_staff.frame_for(@page, @signature_room)

  <div id={id} class="ruled {color_of(written_for)}">
    <Heading title={title} in_key={@page.key}>
      <PlayButton
        cue={cue}
        stands={[
          Stand { voice: :wind(@player), page: @page },
          Stand { voice: :piano, page: draft.settled },
        ]}
        label="Hear"
        aria-label="Hear {title.lower_ascii()}"
        class="small"
      />
    </Heading>
    <Staff
      melody={@page}
      frame={@frame}
      label={title}
      strays={@player.strays(@page)}
      sounding={playback.position_in([cue])}
    />
    <Remarks
      announcement={wording.announcement(@reading)}
      warnings={wording.range_warnings_by_part_name(@player, @page)}
    />
  </div>
}
