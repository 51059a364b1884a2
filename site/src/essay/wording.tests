import ../music/helpers { melody_of }

expect miss(-1) == "1 semitone too low" and miss(7) == "7 semitones too high"

test "a warning states the limit, and names each note that's past it" {
  expect range_warnings(:flute, melody_of(0, "B3 C4 A3 B3 D7 B3")) == [
    "Too low for the flute: B3 (notes 1, 4 and 6), A3 (note 3). Its lowest written note is C4.",
    "Too high for the flute: D7 (note 5). Its highest written note is C7.",
  ]
  expect range_warnings(:flute, melody_of(0, "C4 C7")).is_empty()
}

test "a warning can say that its notes are as written, or give the name that's on the part" {
  page = melody_of(0, "D6")
  expect range_warnings_as_written(:horn, page)
    == ["As written, too high for the horn: D6 (note 1). Its highest written note is C6."]
  expect range_warnings_by_part_name(:horn, page)
    == ["Too high for the Horn in F: D6 (note 1). Its highest written note is C6."]
}

test "an announcement names both keys, and says which one is shown" {
  in_b = melody_of(5, "B4")
  expect announcement(part.written_for(:saxophone, in_b, :simpler))
    == "Spelled by interval, this is G♯ major, with 8 sharps. It’s respelled here in A♭ major, which sounds the same and has 4 flats."
  expect announcement(part.written_for(:clarinet, in_b, :strict))
    == "Spelled by interval, this is C♯ major, with 7 sharps. It would be simpler in D♭ major, which sounds the same and has 5 flats."
  expect announcement(part.written_for(:horn, in_b, :simpler)) is none
}

test "an answer gives the distance and its direction" {
  expect answer(:wrong_key(-13)) == "No. It sounds 13 semitones too low."
  expect answer(:wrong_octave(1)) == "Nearly. It’s in the right key, but sounds an octave too high."
  expect answer(:wrong_octave(-2))
    == "Nearly. It’s in the right key, but sounds two octaves too low."
}
