// The fifth chapter: the whole score, in any key.
import ./chapter { Chapter }
import ./score_controls { ScoreControls }
import ./score_staves { ScoreStaves }
import ./steady_score { SteadyScore }

pub view Score() {
  <Chapter number={5} title="Change the key">
    <p>
      "Moving a tune changes its key signature too. Each step clockwise round this spiral adds a sharp or "
      "takes away a flat, and the players keep their places: the horn is always one step ahead of the flute, "
      "the clarinet two, and the saxophone three. That’s why wind bands love flat keys."
    </p>
    <p>
      "Pick a key, and watch a sharp in one part turn into a natural in another. Try five sharps or more, and "
      "try another octave. You can drag a note on any of these staves, and the other four will follow. "
      "With a finger, tap a note to select it before you drag it, since a swipe from any other note scrolls "
      "the page."
    </p>
    <p>
      "If a note is just out of someone’s range, "
      <i>"Semitone down"</i>
      " or "
      <i>"Semitone up"</i>
      " may be all that it takes. Each moves every note to the next key of the piano, and finds the "
      "new signature for you."
    </p>
    <SteadyScore class="sheet">
      <ScoreControls/>
      <ScoreStaves/>
    </SteadyScore>
    <p>
      "Now and then you’ll meet an E♯, where a plain F would sound the same. It isn’t pedantry. Every note in "
      "a part moves by the same number of letters, as well as the same number of semitones, so a scale still "
      "looks like a scale. It also means that nothing is lost: choose " <i>"Transposed back"</i>
      ", and all four parts return to your tune, spelled just as you left it."
    </p>
  </Chapter>
}
