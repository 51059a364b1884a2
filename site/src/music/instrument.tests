import ./helpers { melody_of }

fn stray_names(player: Instrument, notes: Str) -> List<Text> {
  player.strays(melody_of(0, notes))
    .map(stray => "{stray.position} {stray.pitch.full_name()} {stray.side.name}")
}

test "each limit can be played, and the semitone past it can't" {
  expect stray_names(:piccolo, "C#4 D4 C7 C#7") == ["0 C♯4 below", "3 C♯7 above"]
  expect stray_names(:flute, "B3 C4 C7 C#7") == ["0 B3 below", "3 C♯7 above"]
  for player in [Instrument.e_flat_clarinet, :clarinet, :a_clarinet] {
    expect stray_names(player, "Eb3 E3 G6 Ab6") == ["0 E♭3 below", "3 A♭6 above"]
  }

  for player in [Instrument.trumpet, :horn] {
    expect stray_names(player, "F3 F#3 C6 C#6") == ["0 F3 below", "3 C♯6 above"]
  }

  for player in [Instrument.oboe, :soprano_sax, :saxophone, :tenor_sax] {
    expect stray_names(player, "A3 Bb3 F6 F#6") == ["0 A3 below", "3 F♯6 above"]
  }

  expect stray_names(:baritone_sax, "G#3 A3 F6 F#6") == ["0 G♯3 below", "3 F♯6 above"]
}

test "a range goes by sound and not by spelling" {
  expect stray_names(:flute, "B#3 Cb4 Dbb7 B#6") == ["1 C♭4 below"]
}

expect stray_names(:horn, "").is_empty()
