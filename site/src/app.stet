// An essay on why players read different notes to make the same sound.
import ./essay/buying_guide { BuyingGuide }
import ./essay/editor { Editor }
import ./essay/guess { Guessing }
import ./essay/one_note { OneNote }
import ./essay/opening { Opening }
import ./essay/rehearsal { Rehearsal }
import ./essay/score { Score }
import ./essay/steady_score { SteadyPage }
import ./essay/undo_controls
import ./sound/playback
import ./sound/synthesizer { Speaker, Synthesizer }

with Speaker = Synthesizer {}

// Whatever is playing is silenced before anything else starts, so no clash is an accident.
claim before Synthesizer.play(_, _) { Synthesizer.silence called }
claim never uses Synthesizer.play except [playback.play]

view Page() {
  <SteadyPage on.keydown={undo_controls.press_key(event)}>
    <header class="masthead">
      <div>
        <p class="kicker">"A note from the returns desk"</p>
        <h1>"Why the Parts Differ"</h1>
        <p class="lede">
          "Every week, someone brings a piece of music back to our shop. “It’s the right tune,” they say, "
          "“but it sounds dreadful with the others.” There’s never a misprint. They bought the part for "
          "a different instrument."
        </p>
        <p class="lede">
          <b>"Drag the melody down the staves."</b>
          " The notes on the page will change each time. The notes that you hear won’t."
        </p>
        <p class="aside">"Turn your sound on: everything here can be heard."</p>
      </div>
      <Opening/>
    </header>
    <OneNote/>
    <Editor/>
    <Guessing/>
    <Rehearsal/>
    <Score/>
    <BuyingGuide/>
  </SteadyPage>
}
