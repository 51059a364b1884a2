// Keys and their signatures.
import ./interval { Interval }
import ./pitch { Pitch }

// A minor key's keynote is three fifths on from that of the major key with the same signature.
pub table Mode | keynote_fifths: Int {
  major        | 0
  minor        | 3
}

// `fifths` counts the signature's sharps, or its flats if it's negative. Transposing can take it
// past seven, to a key such as G♯ major, whose signature has a double sharp.
pub data Key { fifths: Int, mode: Mode }

// What the signature does to a note on this line or space.
pub fn Key.accidental_at(self, step: Int) -> Int {
  (@fifths + 5 - pitch.letter_at(step).fifths).floor_div(7)
}

// The octave goes by sound, from C up to B. So C♭ major's keynote in octave 4 is C♭5, the same
// pitch as B major's.
pub fn Key.keynote(self, octave: Int) -> Pitch {
  claim 0 <= result.height() - Pitch(:c, octave).height() < 12

  // A fifth is seven semitones, and the letter is the one that's this many fifths from C.
  fifths = @fifths + @mode.keynote_fifths
  semitones = (7 * fifths).floor_mod(12)
  Pitch(:c, octave).transposed(Interval { steps: (7 * semitones - fifths) / 12, semitones })
}

// A keynote is as far round the circle of fifths from C as its signature says.
pub proof fn keynote_place(key: Key, octave: Int) {
  spec keynote = key.keynote(octave)
  claim 7 * (keynote.height() - 12) - 12 * keynote.step == key.fifths + key.mode.keynote_fifths
}

// From the keynote up, the signature gives a major scale or a natural minor one.
pub proof fn signature_gives_the_scale(key: Key, octave: Int, step: Int) {
  spec keynote = key.keynote(octave)
  spec scale = if key.mode == :major { [0, 2, 4, 5, 7, 9, 11] } else { [0, 2, 3, 5, 7, 8, 10] }
  spec note = Pitch { step, accidental: key.accidental_at(step) }
  claim if 0 <= step - keynote.step < 7 {
    note.height() - keynote.height() == scale[step - keynote.step]
  }
}

pub fn Key.transposed(self, by: Interval) -> Key { Key { ..self, fifths: @fifths + by.fifths() } }

// A key is named for the note that its keynote moves to, and stays major or minor.
pub proof fn keynote_follows(key: Key, by: Interval, octave: Int) {
  spec moved = key.keynote(octave).transposed(by)
  spec named = key.transposed(by).keynote(octave)
  claim named.letter() == moved.letter() and named.accidental == moved.accidental
  claim key.transposed(by).mode == key.mode

  // Both notes are equally far round the circle of fifths, and so they have the same name.
  keynote_place(key, octave)
  if key.transposed(by) returns new_key { keynote_place(new_key, octave) }
}

// A signature moves with its notes. So a note needs an accidental in the new key exactly when it
// needed one in the old key, and it's raised or lowered by as much.
pub proof fn accidentals_follow(key: Key, note: Pitch, by: Interval) {
  spec moved = note.transposed(by)
  claim moved.accidental - key.transposed(by).accidental_at(moved.step)
    == note.accidental - key.accidental_at(note.step)
}

// The interval that respells this key as one with fewer sharps or flats, if there is one. Six
// sharps are no harder than six flats, so they stay.
pub fn Key.simplification(self) -> Interval? {
  claim (result is none) == (-6 <= @fifths <= 6)
  claim if result is some(by) { by.semitones == 0 and -6 <= @fifths + by.fifths() <= 6 }

  if -6 <= @fifths <= 6 { return none }

  // Calling every note by the next letter up takes twelve sharps off the signature.
  some(Interval { steps: (@fifths + 6).floor_div(12), semitones: 0 })
}

// Such as "B♭ major".
pub fn Key.name(self) -> Text { "{@keynote(4).name()} {@mode.name}" }

// Such as "2 flats".
pub fn Key.signature_name(self) -> Text {
  if @fifths == 0 { return "no sharps or flats" }
  if @fifths > 0 {
    @fifths.with_noun("sharp", "sharps")
  } else {
    (-@fifths).with_noun("flat", "flats")
  }
}
