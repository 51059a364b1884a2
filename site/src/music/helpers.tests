import ./key { Key }
import ./melody { Melody, Note }
import ./pitch { Letter, Pitch }

fn read_pitch(name: Str) -> Pitch {
  letter = Letter.from_name(name[..1].lower_ascii()) else panic("{name} has no letter")
  octave = name[name.size - 1..].to_int() else panic("{name} has no octave")
  Pitch(
    letter,
    octave,
    accidental: name.bytes.count(c => c == '#') - name.bytes.count(c => c == 'b'),
  )
}

// Quarter notes in a major key, written as in "F#4 G4 | Bb4".
pub fn melody_of(fifths: Int, text: Str) -> Melody {
  var notes = List<Note>(), bar = 0
  for word in text.words() {
    if word == "|" { bar += 1 } else { notes.push(Note { pitch: read_pitch(word), beats: 1, bar }) }
  }

  Melody { key: Key { fifths, mode: :major }, beats_per_bar: 4, notes }
}
