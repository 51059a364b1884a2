// The openings of some well-known tunes, for the reader to start from.
import ./melody { Beats }
import ./tune { Degree, Inflection, ScaleNote, Tune }

pub table Song      | title: Str {
  mountain_king     | "In the Hall of the Mountain King"
  fur_elise         | "Für Elise"
  beautiful_dreamer | "Beautiful Dreamer"
  frere_jacques     | "Frère Jacques"
  twinkle           | "Twinkle, Twinkle, Little Star"
}

// A note that hasn't been put in its bar yet.
fn note(degree: Degree, inflection: Inflection = 0, beats: Beats = 1) -> ScaleNote {
  ScaleNote { degree, inflection, beats, bar: 0 }
}

fn barred(bars: [List<ScaleNote>]) -> List<ScaleNote> {
  var notes = List<ScaleNote>()
  for bar, in_bar in bars { notes.append(in_bar.map(it => ScaleNote { ..it, bar })) }
  notes
}

pub fn Song.tune(self) -> Tune {
  match self {
    :mountain_king => Tune {
      signature: -1,
      mode: :minor,
      octave: 4,
      beats_per_bar: 4,
      notes: barred([
        [note(0), note(1), note(2), note(3)],
        [note(4), note(2), note(4, beats: 2)],
        [note(3, inflection: 1), note(1), note(3, inflection: 1, beats: 2)],
        [note(3), note(1, inflection: -1), note(3, beats: 2)],
      ]),
    }
    :fur_elise => Tune {
      signature: 0,
      mode: :minor,
      octave: 4,
      beats_per_bar: 3,
      notes: barred([
        [note(4), note(3, inflection: 1)],
        [note(4), note(3, inflection: 1), note(4)],
        [note(1), note(3), note(2)],
        [note(0, beats: 3)],
      ]),
    }
    :beautiful_dreamer => Tune {
      signature: -3,
      mode: :major,
      octave: 4,
      beats_per_bar: 3,
      notes: barred([
        [note(7), note(6), note(7)],
        [note(4, beats: 2), note(2)],
        [note(1), note(0, inflection: 1), note(1)],
        [note(5, beats: 3)],
      ]),
    }
    :frere_jacques => Tune {
      signature: -1,
      mode: :major,
      octave: 4,
      beats_per_bar: 4,
      notes: barred([
        [note(0), note(1), note(2), note(0)],
        [note(0), note(1), note(2), note(0)],
        [note(2), note(3), note(4, beats: 2)],
      ]),
    }
    :twinkle => Tune {
      signature: 0,
      mode: :major,
      octave: 4,
      beats_per_bar: 4,
      notes: barred([[note(0), note(0), note(4), note(4)], [note(5), note(5), note(4, beats: 2)]]),
    }
  }
}

test "each song has the right notes" {
  expect Song.all.map(song => song.tune().melody().note_names()) == [
    "D4 E4 F4 G4 A4 F4 A4 G♯4 E4 G♯4 G4 E♭4 G4",
    "E5 D♯5 E5 D♯5 E5 B4 D5 C5 A4",
    "E♭5 D5 E♭5 B♭4 G4 F4 E4 F4 C5",
    "F4 G4 A4 F4 F4 G4 A4 F4 A4 B♭4 C5",
    "C4 C4 G4 G4 A4 A4 G4",
  ]
}

test "every bar is full, apart from an upbeat" {
  tune = each(Song.all).tune()
  for last in tune.notes {
    beats = tune.notes.filter(it => it.bar == last.bar).sum(it => Int(it.beats))
    expect beats == tune.beats_per_bar or (last.bar == 0 and beats < tune.beats_per_bar)
  }
}
