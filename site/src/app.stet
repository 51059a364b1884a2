import ./engraving/layout
import ./engraving/staff { Staff }
import ./music/instrument { Instrument }
import ./music/part
import ./music/songbook { Song }
import ./sound/playback { PlayButton }
import ./sound/synthesizer { Speaker, Synthesizer }
import ./sound/tones { Stand }

with Speaker = Synthesizer {}

view Page() {
  <main>
    <h1>"Why the Parts Differ"</h1>
    for player in Instrument.all {
      page = part.written_for(player, Song.mountain_king.tune().melody(), :simpler).page
      <div class="voice-{player.name}">
        <PlayButton
          cue={:part(player)}
          stands={[Stand { voice: :wind(player), page }]}
          label="Hear the {player.name}"
        />
        <Staff
          melody={page}
          frame={layout.frame_for(page, 720, 2)}
          label={player.part_name}
          sounding={playback.position_in(:part(player))}
        />
      </div>
    }
  </main>
}
