import ./helpers { melody_of }

fn summary(part: Part) -> Text { "{part.page.key.name()}: {part.page.note_names()}" }

test "each instrument's part of a tune in F major" {
  concert = melody_of(-1, "F4 Bb4 B4 Eb5")
  expect Instrument.all.map(player => summary(written_for(player, concert, :simpler))) == [
    "F major: F3 B♭3 B3 E♭4",
    "F major: F4 B♭4 B4 E♭5",
    "F major: F4 B♭4 B4 E♭5",
    "D major: D4 G4 G♯4 C5",
    "G major: G4 C5 C♯5 F5",
    "A♭ major: A♭4 D♭5 D5 G♭5",
    "G major: G4 C5 C♯5 F5",
    "C major: C5 F5 F♯5 B♭5",
    "G major: G4 C5 C♯5 F5",
    "D major: D5 G5 G♯5 C6",
    "G major: G5 C6 C♯6 F6",
    "D major: D6 G6 G♯6 C7",
  ]
}

test "a saxophone's part in B major is either in G♯ major or in A♭ major, and comes back from both" {
  concert = melody_of(5, "B4 E#5 A#4")
  strict = written_for(:saxophone, concert, :strict)
  simpler = written_for(:saxophone, concert, :simpler)
  expect summary(strict) == "G♯ major: G♯5 C♯♯6 F♯♯5"
  expect summary(simpler) == "A♭ major: A♭5 D6 G5"
  expect strict.equivalents == simpler.equivalents and strict.equivalents is not none
  expect strict.transposed_back().note_names() == "B4 E♯5 A♯4"
  expect simpler.transposed_back().note_names() == "B4 E♯5 A♯4"
}

test "six sharps are left alone" {
  part = written_for(:clarinet, melody_of(4, "E4"), :simpler)
  expect summary(part) == "F♯ major: F♯4" and part.equivalents is none
}

expect semitones_off(:saxophone, :clarinet) == -7 and semitones_off(:flute, :clarinet) == 2
