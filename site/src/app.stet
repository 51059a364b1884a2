// An essay on why players read different notes to make the same sound.
import widgets/shortcuts
import ./essay/buying_guide { BuyingGuide }
import ./essay/draft
import ./essay/editor { Editor }
import ./essay/guess { Guessing }
import ./essay/one_note { OneNote }
import ./essay/opening { Opening }
import ./essay/rehearsal { Rehearsal }
import ./essay/score { Score }
import ./essay/steady
import ./sound/playback
import ./sound/synthesizer { Speaker, Synthesizer }

with Speaker = Synthesizer {}

// Whatever is playing is silenced before anything else starts, so no clash is an accident.
claim before Synthesizer.play(_, _) { Synthesizer.silence called }
claim never uses Synthesizer.play except [playback.play]

fn press_key(event: KeyEvent) {
  keys = shortcuts.keys_of(event) else return
  match keys {
    "mod+z" => draft.go_back()
    "mod+shift+z" | "mod+y" => draft.go_forward()
    else => return
  }

  steady.hold()
  event.prevent_default()
}

view Page() {
  <main on.keydown={press_key(event)} on.focusin={steady.follow_focus()}>
    <header class="masthead">
      <div>
        <p class="kicker">"A note from the returns desk"</p>
        <h1>"Why the Parts Differ"</h1>
        <p class="lede">
          "Every week, someone brings a piece of music back to our shop. “It’s the right tune,” they say, "
          "“but it sounds dreadful with the others.” There’s never a misprint. They bought the part for "
          "a different instrument."
        </p>
        <p class="lede">
          <b>"Drag the melody down the staves."</b>
          " The notes on the page will change each time. The notes that you hear won’t."
        </p>
        <p class="aside">"Turn your sound on: everything here can be heard."</p>
      </div>
      <Opening/>
    </header>
    <OneNote/>
    <Editor/>
    <Guessing/>
    <Rehearsal/>
    <Score/>
    <BuyingGuide/>
  </main>
}
