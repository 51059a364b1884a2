// The tune that the reader reshapes. Its notes are kept as degrees of its scale, so no series of
// key changes can wear away their spelling.
import ./interval { Interval }
import ./key { Key, Mode }
import ./melody { Beats, Melody, Note }
import ./pitch { Pitch }

pub const lowest_degree = -7
pub const highest_degree = 14

// Lines and spaces above the keynote.
pub type Degree = Int where lowest_degree <= it <= highest_degree

// Semitones above the note that the key signature gives.
pub type Inflection = Int where -1 <= it <= 1

// Sharps, or flats if it's negative.
pub type Signature = Int where -7 <= it <= 7

// The keynote's octave.
pub type Octave = Int where 3 <= it <= 5

// Down or up.
pub type Direction = Int where it == -1 or it == 1

pub data ScaleNote { degree: Degree, inflection: Inflection = 0, beats: Beats = 1, bar: Int }

pub data Tune {
  signature: Signature,
  mode: Mode,
  octave: Octave,
  beats_per_bar: Int,
  notes: List<ScaleNote>,
}

pub fn Tune.key(self) -> Key { Key { fifths: @signature, mode: @mode } }

pub fn Tune.keynote(self) -> Pitch { @key().keynote(@octave) }

pub fn Tune.pitch_of(self, note: ScaleNote) -> Pitch {
  step = @keynote().step + note.degree
  Pitch { step, accidental: @key().accidental_at(step) + note.inflection }
}

// The tune at the pitch that's heard.
pub fn Tune.melody(self) -> Melody {
  claim result.key == Key { fifths: @signature, mode: @mode }
    and result.beats_per_bar == @beats_per_bar
  claim result.notes.size == @notes.size
  claim every i, note in @notes {
    result.notes[i] == Note { pitch: @pitch_of(note), beats: note.beats, bar: note.bar }
  }

  notes = @notes.map(note => Note { pitch: @pitch_of(note), beats: note.beats, bar: note.bar })
  Melody { key: @key(), beats_per_bar: @beats_per_bar, notes }
}

// The lowest and the highest note that the reader can move to.
pub fn Tune.compass(self) -> Melody {
  notes = [
    ScaleNote { degree: lowest_degree, bar: 0 },
    ScaleNote { degree: highest_degree, bar: 0 },
  ]
  Tune { ..self, notes }.melody()
}

// A new key or octave moves every note by one interval, the one between the two keynotes.
pub proof fn key_changes_transpose(
  tune: Tune,
  signature: Signature,
  octave: Octave,
  note: ScaleNote,
) {
  spec moved = Tune { ..tune, signature, octave }
  spec by = Interval {
    steps: moved.keynote().step - tune.keynote().step,
    semitones: moved.keynote().height() - tune.keynote().height(),
  }

  claim moved.pitch_of(note) == tune.pitch_of(note).transposed(by)

  // The keynotes are as many fifths apart as the signatures are.
  key.keynote_place(tune.key(), tune.octave)
  key.keynote_place(moved.key(), octave)
  prove tune.key().transposed(by) == moved.key()

  // So the signature moves by the same interval as the notes, and their accidentals follow it.
  key.accidentals_follow(tune.key(), tune.pitch_of(note), by)
}

// Signatures that are twelve apart are two names for one key, and the page says that they sound the
// same. So from either one to the other, or to itself, only a new octave changes what's heard.
pub proof fn equivalent_keys_sound_alike(
  tune: Tune,
  signature: Signature,
  octave: Octave,
  note: ScaleNote,
) {
  spec moved = Tune { ..tune, signature, octave }
  claim if (signature - tune.signature) % 12 == 0 {
    moved.pitch_of(note).height() == tune.pitch_of(note).height() + 12 * (octave - tune.octave)
  }
}

// The name that a semitone step gives this key. The key that the reader `picked` keeps her name for
// it, so that she gets her spelling back. Any other has its one name from six flats to five sharps.
fn name_for(fifths: Int, picked: Signature) -> Signature {
  claim (result - fifths) % 12 == 0
  claim if (result - picked) % 12 == 0 {
    result == picked
  } else {
    // No other name has fewer sharps or flats, or as many and on the flat side.
    every other in [result - 12, result + 12] {
      result.abs() < other.abs() or (result == -6 and other == 6)
    }
  }

  if (fifths - picked) % 12 == 0 { picked } else { (fifths + 6).floor_mod(12) - 6 }
}

// The tune a semitone lower or higher, if there's room for its keynote.
pub fn Tune.semitone_away(self, by: Direction, picked: Signature) -> Tune? {
  spec wanted = @keynote().height() + by
  claim (result is not none) == (Pitch(:c, 3).height() <= wanted <= Pitch(:b, 5).height())
  claim if result is some(moved) {
    moved == Tune { ..self, signature: moved.signature, octave: moved.octave }
      and moved.keynote().height() == wanted
      and moved.signature == name_for(moved.signature, picked)
  }

  octave = try Octave.of((@keynote().height() + by - Pitch(:c, 0).height()).floor_div(12))

  // A semitone is seven fifths.
  Tune { ..self, signature: name_for(@signature + 7 * by, picked), octave }
}

// Whatever the new key is called, no note is heard to stay behind, go the wrong way or leap an
// octave.
pub proof fn every_note_moves_a_semitone(tune: Tune, by: Direction, picked: Signature) {
  claim if tune.semitone_away(by, picked) is some(moved) {
    moved.melody().notes.size == tune.notes.size and every i, note in tune.melody().notes {
      moved.melody().notes[i].pitch.height() == note.pitch.height() + by
        and moved.melody().notes[i].beats == note.beats
    }
  }

  // It's a change of key like any other, so each note moves as far as the keynote does.
  if tune.semitone_away(by, picked) is some(moved) {
    prove every note in tune.notes {
      moved.pitch_of(note).height() == tune.pitch_of(note).height() + by
    } by {
      key_changes_transpose(tune, moved.signature, moved.octave, note)
    }
  }
}

// Where these presses take a tune whose key she has just picked, unless one finds no room.
spec fn after_presses(tune: Tune, presses: [Direction]) -> Tune? {
  by = presses.last() else return tune
  before = try after_presses(tune, presses[..presses.size - 1])
  before.semitone_away(by, tune.signature)
}

// Where the presses lead, and what that key is called, depend on nothing but their sum.
proof fn presses_add_up(tune: Tune, presses: [Direction]) {
  claim if after_presses(tune, presses) is some(last) {
    last == Tune { ..tune, signature: last.signature, octave: last.octave }
      and last.keynote().height() == tune.keynote().height() + presses.sum()
      and last.signature == name_for(last.signature, tune.signature)
  }

  if presses.size > 0 { presses_add_up(tune, presses[..presses.size - 1]) }
}

// From any key that she picks, as many presses down as up bring back the very same tune, whatever
// their order.
pub proof fn semitones_there_and_back(tune: Tune, presses: [Direction]) {
  claim if presses.sum() == 0 and after_presses(tune, presses) is some(last) { last == tune }

  presses_add_up(tune, presses)
}

// Moves a note along the scale, as far as there's room. A note that moves drops its accidental.
pub fn Tune.move_note(edit self, position: Size, steps: Int) {
  edit note = @notes[position]
  degree = (note.degree + steps).clamp(lowest_degree, highest_degree)
  if degree == note.degree { return }
  note.degree = degree
  note.inflection = 0
}
