// A pitch as it's spelled on the page, so that F♯ and G♭ are different values that sound alike.
import ./interval { Interval }

// `semitones` counts up from C, and `fifths` counts from C round the circle of fifths.
pub table Letter | text: Str | semitones: Int | fifths: Int {
  c              | "C"       | 0              | 0
  d              | "D"       | 2              | 2
  e              | "E"       | 4              | 4
  f              | "F"       | 5              | -1
  g              | "G"       | 7              | 1
  a              | "A"       | 9              | 3
  b              | "B"       | 11             | 5
}

// `step` counts lines and spaces up from C0. `accidental` counts sharps, or flats if it's negative.
pub data Pitch { step: Int, accidental: Int }

pub fn Pitch.new(letter: Letter, octave: Int, accidental: Int = 0) -> Pitch {
  Pitch { step: 7 * octave + Int(letter), accidental }
}

pub fn letter_at(step: Int) -> Letter { Letter.all[step.floor_mod(7)] }

pub fn Pitch.letter(self) -> Letter { letter_at(@step) }

pub fn Pitch.octave(self) -> Int { @step.floor_div(7) }

// What the ear gets, as a MIDI number. Middle C is 60, and each semitone adds one.
pub fn Pitch.height(self) -> Int { 12 * (@octave() + 1) + @letter().semitones + @accidental }

// The other claims all measure by `height`, so this ties it to a piano. The white keys are a tone
// apart, except from E to F and from B to C, and each sharp is one key higher.
pub proof fn heights_match_a_piano(step: Int, accidental: Int) {
  require step < Int.max_value()

  spec white = Pitch { step, accidental: 0 }
  spec next_white = Pitch { step: step + 1, accidental: 0 }
  claim Pitch(:c, 4).height() == 60
  claim next_white.height() - white.height() == if white.letter() is :e | :b { 1 } else { 2 }
  claim Pitch { step, accidental }.height() == white.height() + accidental
}

// The interval chooses the letter first, and the accidental makes up the distance that's left.
pub fn Pitch.transposed(self, by: Interval) -> Pitch {
  claim result.step == @step + by.steps
  claim result.height() == @height() + by.semitones

  natural = Pitch { step: @step + by.steps, accidental: 0 }
  Pitch { ..natural, accidental: @height() + by.semitones - natural.height() }
}

pub proof fn there_and_back(pitch: Pitch, by: Interval) {
  claim pitch.transposed(by).transposed(by.reversed()) == pitch
}

// Such as "F♯". Few fonts have the signs for double sharps and flats, so those are written twice.
pub fn Pitch.name(self) -> Text {
  sign = if @accidental < 0 { "♭" } else { "♯" }
  "{@letter().text}{sign.repeat(@accidental.abs())}"
}

// Such as "F♯4".
pub fn Pitch.full_name(self) -> Text { "{@name()}{@octave()}" }
