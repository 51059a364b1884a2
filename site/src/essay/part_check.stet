// The last chapter's figure, which tells a customer whether the part in her hand will do.
import ../music/instrument { Instrument }
import ../music/verdict
import ./draft
import ./portraits { Portrait }
import ./wording

// These aren't in the draft, so that undoing leaves them alone.
var player = Instrument.clarinet
var owner = Instrument.a_clarinet

live answer = verdict.on_part(@player, @owner, draft.settled)
live suited = verdict.players_suited(@owner, draft.settled)

fn named(instruments: [Instrument]) -> Text {
  wording.listed(instruments.map(it => Text(it.part_name)))
}

pub view PartCheck() {
  <figure id="part-check" class="sheet">
    <div class="choices">
      <Choice label="I play" chosen={@player} on.choose={@player = value}/>
      <Choice label="The part says" chosen={@owner} on.choose={@owner = value}/>
    </div>
    <p class="answer" class.will-do={@answer == :yes} role="status">{wording.answer(@answer)}</p>
    <dl>
      <dt>"Look for"</dt>
      <dd>{named(verdict.parts_at_pitch(@player))}</dd>
      <dt>"This part suits"</dt>
      <dd>
        if @suited.is_empty() { "nobody here, for this tune" } else { {named(@suited)} }
      </dd>
    </dl>
    <p class="aside">"In a band set, another instrument’s part may carry a different line."</p>
  </figure>
}

view Choice(label: Str, chosen: Instrument, on.choose: Instrument) {
  <div class="choice voice-{chosen.family.name}">
    <Portrait of={chosen}/>
    <label>
      {label}
      <select value={chosen} on.change={on.choose(value)}>
        for choice in Instrument.all { <option value={choice.name}>{choice.part_name}</option> }
      </select>
    </label>
  </div>
}
