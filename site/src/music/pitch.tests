import ./interval

expect Pitch(:c, 4).height() == 60 and Pitch(:a, 4).height() == 69

test "an octave's number goes with the letter, even where the sound is in the next octave" {
  b_sharp = Pitch(:b, 3, accidental: 1)
  c_flat = Pitch(:c, 4, accidental: -1)
  expect (b_sharp.full_name(), b_sharp.height()) == ("B♯3", 60)
  expect (c_flat.full_name(), c_flat.height()) == ("C♭4", 59)
}

test "notes that sound alike keep their own spellings when they move" {
  second = interval.usual(2)
  expect Pitch(:f, 4, accidental: 1).transposed(second).full_name() == "G♯4"
  expect Pitch(:g, 4, accidental: -1).transposed(second).full_name() == "A♭4"
}

test "a note gets the letter that the interval asks for, however odd it looks" {
  expect Pitch(:d, 4, accidental: 1).transposed(interval.usual(2)).full_name() == "E♯4"
  expect Pitch(:a, 4, accidental: 1).transposed(interval.usual(9)).full_name() == "F♯♯5"
  expect Pitch(:f, 4, accidental: -1).transposed(interval.usual(-7)).full_name() == "B♭♭3"
}
