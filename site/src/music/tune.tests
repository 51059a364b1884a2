import ./instrument { Instrument }
import ./part
import ./songbook { Song }
import ./verdict

const elise = Song.fur_elise.tune()

test "a new key respells the accidentals" {
  expect Tune { ..elise, signature: -4 }.melody().note_names() == "C5 B4 C5 B4 C5 G4 B♭4 A♭4 F4"
  expect Tune { ..elise, signature: 4, octave: 3 }.melody().note_names()
    == "G♯3 F♯♯3 G♯3 F♯♯3 G♯3 D♯3 F♯3 E3 C♯3"
}

test "a note that moves drops its accidental, and one that doesn't keeps it" {
  var tune = elise
  tune.move_note(1, 2)
  tune.move_note(3, 0)
  expect tune.melody().note_names() == "E5 F5 E5 D♯5 E5 B4 D5 C5 A4"
}

test "a note stops an octave below the keynote, and two octaves above it" {
  var tune = elise
  tune.move_note(0, 100)
  tune.move_note(1, -100)
  expect tune.melody().note_names() == "A6 A3 E5 D♯5 E5 B4 D5 C5 A4"
}

// The proofs speak only of calls that return, so this shows that they do for the page's tunes.
test "every note that the reader can make has a part and a verdict for every player" (
  signature: Signature,
  mode: Mode,
  octave: Octave,
  degree: Degree,
  inflection: Inflection,
) {
  notes = [ScaleNote { degree, inflection, bar: 0 }]
  concert = Tune { signature, mode, octave, beats_per_bar: 4, notes }.melody()
  for player in Instrument.all {
    simpler = part.written_for(player, concert, :simpler)
    strict = part.written_for(player, concert, :strict)
    expect simpler.transposed_back() == concert and strict.transposed_back() == concert
    expect simpler.page.notes[0].pitch.accidental.abs() <= 2
    expect verdict.players_suited(player, concert).has(player)
      == player.strays(simpler.page).is_empty()
  }
}
