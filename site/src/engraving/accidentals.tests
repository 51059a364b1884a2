import ../music/helpers { melody_of }
import ../music/melody { Note }
import ../music/pitch { Letter, Pitch }

fn signature_of(fifths: Int) -> Text {
  signature(Key { fifths, mode: :major })
    .map(sign => Pitch { step: sign.step, accidental: sign.accidental }.full_name())
    .join(" ")
}

expect signature_of(0) == ""
expect signature_of(2) == "F♯5 C♯5"
expect signature_of(7) == "F♯5 C♯5 G♯5 D♯5 A♯4 E♯5 B♯4"
expect signature_of(9) == "F♯♯5 C♯♯5 G♯5 D♯5 A♯4 E♯5 B♯4"
expect signature_of(-7) == "B♭4 E♭5 A♭4 D♭5 G♭4 C♭5 F♭4"

test "a signature has a sign for each sharp or flat" {
  fifths = each(-7..=7)
  expect signature(Key { fifths, mode: :minor }).size == fifths.abs()
}

// A dot stands for a note that has nothing printed before it.
fn signs(fifths: Int, notes: Str) -> Text {
  melody = melody_of(fifths, notes)
  List
    .filled_by(melody.notes.size, i => printed(melody, i).map(sign => "{sign}") else ".")
    .join(" ")
}

test "the signature covers every octave, and a natural cancels it" {
  expect signs(1, "F#4 F#5 F5") == ". . 0"
}

test "an accidental lasts to the end of its bar, and another octave gets its own" {
  expect signs(0, "G#4 G#4 G#5 G4 | G#4 | G#4") == "1 . 1 0 1 1"
}

test "the next bar gets one reminder, and later bars get none" {
  expect signs(0, "G#4 | G4 G4") == "1 0 ."
  expect signs(0, "G#4 | A4 | G4") == "1 . ."
}

test "a bar line cancels an accidental even if the bars are numbered out of order" {
  var melody = melody_of(0, "G#4 | A4 | G#4")
  melody.notes[2].bar = 0
  expect printed(melody, 2) == 1
}

// Two letters in three octaves, so that notes often share a line or a letter.
type Place = Int where 0 <= it <= 5
type Sharps = Int where -1 <= it <= 1
data Entry { place: Place, accidental: Sharps, starts_a_bar: Bool }

// The key has an F♯, or a B♭, or neither.
test "a note has an accidental just when one of the three rules asks for it" (
  fifths: Sharps,
  entries: List<Entry>,
) {
  var notes = List<Note>(), bar = 0
  for entry in entries {
    if entry.starts_a_bar and entry.place < 2 { bar += 1 }
    letter = if entry.place % 2 == 0 { Letter.f } else { :b }
    notes.push(Note {
      pitch: Pitch(letter, 3 + entry.place / 2, accidental: entry.accidental),
      beats: 1,
      bar,
    })
  }

  melody = Melody { key: Key { fifths, mode: :major }, beats_per_bar: 4, notes }
  for i, note in notes {
    Pitch { step, accidental } = note.pitch
    in_bar = notes[..i].filter(it => it.bar == note.bar).map(it => it.pitch)
    in_last_bar = notes[..i].filter(it => it.bar == note.bar - 1).map(it => it.pitch)
    on_line = in_bar.last_where(it => it.step == step)?.accidental
    in_any_octave = in_bar.last_where(it => it.letter() == note.pitch.letter())?.accidental
    remembered = on_line else in_last_bar.last_where(it => it.step == step)?.accidental

    is_wanted = (on_line else melody.key.accidental_at(step)) != accidental
      or (in_any_octave else accidental) != accidental
      or (remembered else accidental) != accidental
    expect printed(melody, i) == if is_wanted { some(accidental) } else { none }
  }
}
