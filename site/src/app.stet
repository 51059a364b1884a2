import ./engraving/layout
import ./engraving/staff { Staff }
import ./music/instrument { Instrument }
import ./music/part
import ./music/songbook { Song }

view Page() {
  <main>
    <h1>"Why the Parts Differ"</h1>
    for player in Instrument.all {
      page = part.written_for(player, Song.mountain_king.tune().melody(), :simpler).page
      <div class="voice-{player.name}">
        <Staff melody={page} frame={layout.frame_for(page, 720, 2)} label={player.part_name}/>
      </div>
    }
  </main>
}
