// The last chapter, which says whether a part will do and states each instrument's range.
import fields
import extra/data_table
import ./colors { color_of }
import ./portraits { Portrait }
import ../music/instrument { Instrument }
import ../music/pitch { Pitch }
import ./chapter { Chapter }
import ./part_check { PartCheck }
import ./wording

data Advice {
  player: Instrument,
  sounds: Text,
  c_sounds: Text,
  written_range: Text,
  heard_range: Text,
}

Advice is fields.Fields

fn advice_for(player: Instrument) -> Advice {
  (lowest, highest) = (player.lowest, player.highest)
  Advice {
    player,
    sounds: wording.how_it_sounds(player),
    c_sounds: player.sounding(Pitch(:c, 5)).name(),
    written_range: "{lowest.full_name()} to {highest.full_name()}",
    heard_range: "{player.sounding(lowest).full_name()} to {player.sounding(highest).full_name()}",
  }
}

const columns = [
  data_table.column("player", "Instrument", sortable: false),
  data_table.column("sounds", "Sounds", sortable: false),
  data_table.column("c_sounds", "Written C sounds", sortable: false),
  data_table.column("written_range", "Range as written", sortable: false),
  data_table.column("heard_range", "Range as heard", sortable: false),
]

pub view BuyingGuide() {
  live guide =
    data_table.table(Instrument.all.map(advice_for), advice => advice.player.part_name, columns)

  <Chapter number={6} title="Before you buy">
    <p>
      "The title on the cover won’t tell you whose part it is. Look at the top left corner of the first page, "
      "and check both the instrument and the letter after it. The letter alone isn’t enough: a trumpet in B♭ "
      "can often borrow a B♭ clarinet’s part, but a tenor saxophone in B♭ would sound it an octave too low."
    </p>
    <p>
      "Tell us what you play and what the part says, and we’ll try it with your tune as it now stands. "
      "You can hear each part on your own instrument, with a piano playing the tune as it should sound."
    </p>
    <PartCheck/>
    <p>
      "Here are all twelve. Instruments that sound the same distance from what’s written can share a part, "
      "so long as its notes are within the player’s range."
    </p>
    <figure id="buying-guide" class="sheet">
      <data_table.Table table={@guide} label="Which part to buy" cards={false} class="facts">
        view cell(advice, field) {
          if field == "player" {
            <span class="player {color_of(advice.player)}">
              <Portrait of={advice.player}/>{advice.player.part_name}
            </span>
          } else {
            "{@guide.cell_text(advice, field)}"
          }
        }
      </data_table.Table>
      <figcaption>
        <p class="aside">
          "C4 is middle C, and the number goes up at each C. These ranges are the ones behind this page’s "
          "warnings. They’re everyday limits, and an expert can go further. Our synthesizer plays every note "
          "regardless."
        </p>
      </figcaption>
    </figure>
    <p>
      "And if you’ve already bought the wrong one, bring it back. It’s the right part for somebody."
    </p>
  </Chapter>
}
