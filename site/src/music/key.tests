import ./interval

fn major(fifths: Int) -> Key { Key { fifths, mode: :major } }

fn scale(key: Key) -> Text {
  first = key.keynote(4).step
  var names = List<Text>()
  for step in first..first + 7 {
    names.push(Pitch { step, accidental: key.accidental_at(step) }.name())
  }

  names.join(" ")
}

fn keynotes(mode: Mode) -> Text {
  List.filled_by(15, i => Key { fifths: i - 7, mode }.keynote(4).name()).join(" ")
}

expect keynotes(:major) == "C♭ G♭ D♭ A♭ E♭ B♭ F C G D A E B F♯ C♯"
expect keynotes(:minor) == "A♭ E♭ B♭ F C G D A E B F♯ C♯ G♯ D♯ A♯"

expect scale(major(3)) == "A B C♯ D E F♯ G♯"
expect scale(major(-6)) == "G♭ A♭ B♭ C♭ D♭ E♭ F"
expect scale(major(8)) == "G♯ A♯ B♯ C♯ D♯ E♯ F♯♯"
expect scale(Key { fifths: -1, mode: :minor }) == "D E F G A B♭ C"

expect major(-2).transposed(interval.usual(9)).name() == "G major"

expect [-1, 0, 2].map(fifths => major(fifths).signature_name())
  == ["1 flat", "no sharps or flats", "2 sharps"]

test "a key of seven or more sharps or flats has a simpler name" {
  (fifths, name) = each((7, "D♭ major"), (10, "B♭ major"), (-7, "B major"))
  by = major(fifths).simplification() else panic("it has none")
  expect major(fifths).transposed(by).name() == name
}
