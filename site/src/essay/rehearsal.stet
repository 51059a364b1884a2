// The fourth chapter, in which the reader hands someone the wrong part.
import ../engraving/layout
import ../engraving/staff { Staff }
import ../music/instrument { Instrument, quartet }
import ../music/melody { Melody }
import ../music/part { Part }
import ../sound/playback { PlayButton }
import ../sound/tones { Stand }
import ./chapter { Chapter }
import ./colors { color_of }
import ./draft
import ./piano_roll { PianoRoll }
import ./portraits { Portrait }
import ./remarks { Announcement, Remarks }
import ./screen
import ./wording

// What a customer told us, and whose part the flute, clarinet, horn and saxophone had that day.
table Return | story: Str                                      | parts: List<Instrument> {
  photocopy  | "We copied the flute part for our clarinetist." | [:flute, :flute, :horn, :saxophone]
  on_sale    | "He plays alto sax, but the clarinet book was on sale." | [:flute, :clarinet, :horn, :clarinet]
  dropped    | "Somebody dropped the folders."                 | [:clarinet, :flute, :saxophone, :horn]
}

// Whose part is on each player's stand.
var handed = quartet

live stands =
  quartet.map(player => Stand { voice: :wind(player), page: part_on_stand(player).page })

live misled = quartet.filter(player => owner_of_stand(player) != player)

// The stands share a frame, so that they're all the same size.
live first_bars = @stands.map(stand => first_bar(stand.page))
live signature_room = layout.signature_room(@first_bars)

live frame = layout.frame_for(
  @first_bars,
  190 + @signature_room * layout.sign_width,
  @signature_room,
  margin: 26,
)

fn first_bar(page: Melody) -> Melody { page.excerpt(0, page.notes.count(note => note.bar == 0)) }

fn owner_of_stand(player: Instrument) -> Instrument { @handed[player.seat()] }

fn part_on_stand(player: Instrument) -> Part { draft.settled_part_for(owner_of_stand(player)) }

fn hand_out(parts: List<Instrument>) {
  @handed = parts
  playback.play(:rehearsal, @stands)
}

fn hand(player: Instrument, owner: Instrument) {
  @handed[player.seat()] = owner
  playback.play(:rehearsal, @stands)
}

// No staff stands above these, so each says whose part it's about.
fn announcement_for(owner: Instrument) -> Text? {
  if not @handed.has(owner) { return none }
  "{owner.family.title} part: {try wording.announcement(draft.settled_part_for(owner))}"
}

live warnings =
  quartet.flat_map(player => wording.range_warnings(player, part_on_stand(player).page))

live outcome = if @misled.is_empty() {
  "Four different pages, and one sound."
} else {
  who = wording.listed(@misled.map(player => "the {player.short_name}"))
  "Nobody misreads a note, yet every note from {who} is wrong."
}

pub view Rehearsal() {
  <Chapter number={4} title="Hand someone the wrong part">
    <p>
      "The wrong part is hard to spot, because it looks fine and it sounds fine alone: the tune is all there, "
      "just higher or lower. The trouble starts at the first rehearsal. Change the part on any stand, or "
      "replay one of our returns."
    </p>
    <figure id="rehearsal" class="sheet">
      <div class="slips">
        for slip in Return.all {
          <button
            type="button"
            class="plain slip"
            aria-pressed={@handed == slip.parts}
            on.click={hand_out(slip.parts)}
          >
            "“{slip.story}”"
          </button>
        }
      </div>
      <div class="stands">
        for player in quartet { <MusicStand player={player}/> }
      </div>
      <div class="announcements">
        for owner in quartet { <Announcement text={announcement_for(owner)}/> }
      </div>
      <p class="aside">
        "What the room hears, from left to right. Players who agree share a block, "
        "and an empty outline is a note that nobody plays."
      </p>
      <PianoRoll
        wanted={draft.settled}
        stands={@stands}
        sounding={playback.position_in([:rehearsal])}
        width={if screen.is_narrow { 370 } else { 850 }}
        label="The pitch that each player sounds"
      />
      <Remarks warnings={@warnings}/>
      <figcaption>
        <p role="status">{@outcome}</p>
        <div class="row">
          <button type="button" disabled={@misled.is_empty()} on.click={hand_out(quartet)}>
            "Put it right"
          </button>
          <PlayButton cue={:rehearsal} stands={@stands} label="Hear the rehearsal" class="primary"/>
        </div>
      </figcaption>
    </figure>
    <p>
      "Parts that are two semitones apart grind against each other on every note. Parts that are five or seven "
      "apart sound hollow, like a medieval chant, and a band can get a long way before anyone asks why."
    </p>
  </Chapter>
}

view MusicStand(player: Instrument) {
  live owner = owner_of_stand(player)
  live distance = part.semitones_off(player, @owner)
  live page = first_bar(part_on_stand(player).page)
  live tilt = if @distance == 0 { 0.0 } else { -1.5 }

  <div id="stand-{player.name}" class="stand {color_of(player)}" class.misled={@distance != 0}>
    <div class="player"><Portrait of={player}/>{player.family.title}</div>
    <div class="page {color_of(@owner)}" style.rotate="{@tilt}deg">
      <select
        aria-label="The part on the {player.short_name}’s stand"
        value={@owner}
        on.change={hand(player, value)}
      >
        for choice in quartet {
          <option value={choice.name}>"{choice.family.title} part"</option>
        }
      </select>
      <Staff
        melody={@page}
        frame={@frame}
        label="The first bar for {@owner.part_name}"
        strays={player.strays(@page)}
        tilt={@tilt}
      />
    </div>
    <p class="result">
      if @distance == 0 { "Sounds right" } else { "Sounds {wording.miss(@distance)}" }
    </p>
  </div>
}
