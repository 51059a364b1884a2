// A line of music, as it's written on one staff.
import ./interval { Interval }
import ./key { Key }
import ./pitch { Pitch }

// A quarter note, a half note or a dotted half note.
pub type Beats = Int where 1 <= it <= 3

pub data Note { pitch: Pitch, beats: Beats, bar: Int }

pub data Melody { key: Key, beats_per_bar: Int, notes: List<Note> }

pub fn Melody.transposed(self, by: Interval) -> Melody {
  claim result.key == @key.transposed(by) and result.beats_per_bar == @beats_per_bar
  claim result.notes.size == @notes.size
  claim every i, note in @notes {
    result.notes[i].pitch.step == note.pitch.step + by.steps
      and result.notes[i].pitch.height() == note.pitch.height() + by.semitones
      and result.notes[i].beats == note.beats
      and result.notes[i].bar == note.bar
  }

  notes = @notes.map(note => Note { ..note, pitch: note.pitch.transposed(by) })
  Melody { key: @key.transposed(by), beats_per_bar: @beats_per_bar, notes }
}

pub fn Melody.excerpt(self, first: Size, end: Size) -> Melody {
  Melody { ..self, notes: @notes[first..end] }
}

// Such as "F♯4 G4".
pub fn Melody.note_names(self) -> Text { @notes.map(note => note.pitch.full_name()).join(" ") }

pub proof fn there_and_back(melody: Melody, by: Interval) {
  claim melody.transposed(by).transposed(by.reversed()) == melody
}
