import ./instrument { Instrument }
import ./part
import ./songbook { Song }
import ./verdict

const elise = Song.fur_elise.tune()

test "a new key respells the accidentals" {
  expect Tune { ..elise, signature: -4 }.melody().note_names() == "C5 B4 C5 B4 C5 G4 B♭4 A♭4 F4"
  expect Tune { ..elise, signature: 4, octave: 3 }.melody().note_names()
    == "G♯3 F♯♯3 G♯3 F♯♯3 G♯3 D♯3 F♯3 E3 C♯3"
}

test "a note that moves drops its accidental, and one that doesn't keeps it" {
  var tune = elise
  tune.move_note(1, 2)
  tune.move_note(3, 0)
  expect tune.melody().note_names() == "E5 F5 E5 D♯5 E5 B4 D5 C5 A4"
}

test "a note stops an octave below the keynote, and two octaves above it" {
  var tune = elise
  tune.move_note(0, 100)
  tune.move_note(1, -100)
  expect tune.melody().note_names() == "A6 A3 E5 D♯5 E5 B4 D5 C5 A4"
}

// Where the keynote lands at each semitone, until there's no more room.
fn keynotes_from(start: Tune, by: Direction) -> Text {
  var tune = start, names = List<Text>()
  while tune.semitone_away(by, start.signature) is some(next) {
    names.push(next.keynote().full_name())
    tune = next
  }

  names.join(" ")
}

test "semitones take the simpler names, carry on between B and C, and stop at C3 and B5" {
  twinkle = Song.twinkle.tune()
  expect keynotes_from(elise, 1) == "B♭4 B4 C5 C♯5 D5 E♭5 E5 F5 F♯5 G5 G♯5 A5 B♭5 B5"
  expect keynotes_from(twinkle, -1) == "B3 B♭3 A3 A♭3 G3 G♭3 F3 E3 E♭3 D3 D♭3 C3"
}

test "C♭ major steps from where it sounds, and not from where it's written" {
  in_c_flat = Tune { ..Song.twinkle.tune(), signature: -7 }
  expect in_c_flat.keynote().full_name() == "C♭5"
  expect keynotes_from(in_c_flat, 1).starts_with("C5 D♭5 ")
  expect keynotes_from(in_c_flat, -1).starts_with("B♭4 A4 ")
  expect keynotes_from(in_c_flat, 1).ends_with(" B♭5 C♭6")
  expect keynotes_from(Tune { ..in_c_flat, octave: 5 }, 1) == ""
}

// The proofs speak only of calls that return, so this shows that they do for the page's tunes.
test "every note that the reader can make has a part and a verdict for every player" (
  signature: Signature,
  mode: Mode,
  octave: Octave,
  degree: Degree,
  inflection: Inflection,
) {
  notes = [ScaleNote { degree, inflection, bar: 0 }]
  concert = Tune { signature, mode, octave, beats_per_bar: 4, notes }.melody()
  for player in Instrument.all {
    simpler = part.written_for(player, concert, :simpler)
    strict = part.written_for(player, concert, :strict)
    expect simpler.transposed_back() == concert and strict.transposed_back() == concert
    expect simpler.page.notes[0].pitch.accidental.abs() <= 2
    expect verdict.players_suited(player, concert).has(player)
      == player.strays(simpler.page).is_empty()
  }
}

test "a step from any key and octave returns, and finds no room only at C3 and B5" {
  var stuck = List<Text>()
  for signature in -7..=7 {
    for mode in Mode.all {
      for octave in 3..=5 {
        tune = Tune { ..elise, signature, mode, octave }
        for (by, way) in [(-1, "below"), (1, "above")] {
          if tune.semitone_away(by, signature) is none {
            stuck.push("{way} {tune.keynote().full_name()} {mode.name}")
          }
        }
      }
    }
  }

  expect stuck.sorted()
    == ["above B5 major", "above B5 minor", "above C♭6 major", "below C3 major", "below C3 minor"]
}
