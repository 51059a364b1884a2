// The last chapter's figure, which tells a customer whether the part in her hand will do.
import ../engraving/layout
import ../engraving/staff { Staff }
import ../music/instrument { Instrument }
import ../music/verdict
import ./draft
import ./portraits { Portrait }
import ./remarks { Remarks }
import ./screen
import ./wording

// These aren't in the draft, so that undoing leaves them alone.
var player = Instrument.clarinet
var owner = Instrument.a_clarinet

live answer = verdict.on_part(@player, @owner, draft.settled)
live suited = verdict.players_suited(@owner, draft.settled)

// The two staves leave the same room for a signature, so that their notes are one above another.
live signature_room =
  layout.signature_room([@owner, @player].map(it => draft.settled_part_for(it).page))

fn named(instruments: [Instrument]) -> Text {
  wording.listed(instruments.map(it => Text(it.part_name)))
}

pub view PartCheck() {
  <figure id="part-check" class="sheet">
    <div class="choices">
      <Choice label="I play" chosen={@player} on.choose={@player = value}/>
      <Choice label="The part says" chosen={@owner} on.choose={@owner = value}/>
    </div>
    <p class="answer" class.will-do={@answer == :yes} role="status">{wording.answer(@answer)}</p>
    <dl>
      <dt>"Look for"</dt>
      <dd>{named(verdict.parts_at_pitch(@player))}</dd>
      <dt>"This part suits"</dt>
      <dd>
        if @suited.is_empty() { "nobody here, for this tune" } else { {named(@suited)} }
      </dd>
    </dl>
    <p class="aside">"In a band set, another instrument’s part may carry a different line."</p>
    <PartLine id="part-in-hand" title="The part in your hand" written_for={@owner}/>
    if @answer is :wrong_key(_) | :wrong_octave(_) {
      <PartLine id="part-needed" title="The part you need" written_for={@player}/>
    }
  </figure>
}

view Choice(label: Str, chosen: Instrument, on.choose: Instrument) {
  <div class="choice voice-{chosen.family.name}">
    <Portrait of={chosen}/>
    <label>
      {label}
      <select value={chosen} on.change={on.choose(value)}>
        for choice in Instrument.all { <option value={choice.name}>{choice.part_name}</option> }
      </select>
    </label>
  </div>
}

// Whoever the part was written for, it's her limits that count.
view PartLine(id: HtmlName, title: Str, written_for: Instrument) {
  live reading = draft.settled_part_for(written_for)
  live page = @reading.page
  live frame = layout.frame_for([@page], screen.staff_width(@signature_room), @signature_room)

  <div id={id} class="line voice-{written_for.family.name}">
    <div class="heading">
      <p>
        <b>{title}</b>
        <span class="key-name">"{@page.key.name()}, {@page.key.signature_name()}"</span>
      </p>
    </div>
    <Staff melody={@page} frame={@frame} label={title} strays={@player.strays(@page)}/>
    <Remarks player={@player} reading={@reading} called={@player.part_name}/>
  </div>
}
