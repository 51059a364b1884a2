import ../music/helpers { melody_of }
import ../music/pitch { Pitch }

fn signature_of(fifths: Int) -> Text {
  signature(Key { fifths, mode: :major })
    .map(sign => Pitch { step: sign.step, accidental: sign.accidental }.full_name())
    .join(" ")
}

expect signature_of(0) == ""
expect signature_of(2) == "F♯5 C♯5"
expect signature_of(7) == "F♯5 C♯5 G♯5 D♯5 A♯4 E♯5 B♯4"
expect signature_of(9) == "F♯♯5 C♯♯5 G♯5 D♯5 A♯4 E♯5 B♯4"
expect signature_of(-7) == "B♭4 E♭5 A♭4 D♭5 G♭4 C♭5 F♭4"

test "a signature has a sign for each sharp or flat" {
  fifths = each(-7..=7)
  expect signature(Key { fifths, mode: :minor }).size == fifths.abs()
}

// A dot stands for a note that has nothing printed before it.
fn signs(fifths: Int, notes: Str) -> Text {
  melody = melody_of(fifths, notes)
  List
    .filled_by(melody.notes.size, i => printed(melody, i).map(sign => "{sign}") else ".")
    .join(" ")
}

test "the signature covers every octave, and a natural cancels it" {
  expect signs(1, "F#4 F#5 F5") == ". . 0"
}

test "an accidental lasts to the end of its bar, on its own line only" {
  expect signs(0, "G#4 G#4 G#5 G4 | G#4 | G#4") == "1 . 1 0 1 1"
}

test "the next bar gets one reminder, and later bars get none" {
  expect signs(0, "G#4 | G4 G4") == "1 0 ."
  expect signs(0, "G#4 | A4 | G4") == "1 . ."
}

test "a bar line cancels an accidental even if the bars are numbered out of order" {
  var melody = melody_of(0, "G#4 | A4 | G#4")
  melody.notes[2].bar = 0
  expect printed(melody, 2) == 1
}
