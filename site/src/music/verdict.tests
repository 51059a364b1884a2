import ./helpers { melody_of }

const low_d = melody_of(0, "D4")

test "a part that's off is in the wrong key, unless it's off by whole octaves" {
  expect on_part(:clarinet, :a_clarinet, low_d) == :wrong_key(1)
  expect on_part(:tenor_sax, :saxophone, low_d) == :wrong_key(-5)
  expect on_part(:piccolo, :baritone_sax, low_d) == :wrong_key(33)
  expect on_part(:tenor_sax, :clarinet, low_d) == :wrong_octave(-1)
  expect on_part(:e_flat_clarinet, :baritone_sax, low_d) == :wrong_octave(2)

  // This one is out of range as well.
  expect on_part(:flute, :piccolo, low_d) == :wrong_octave(-1)
}

test "at pitch it's the player's limits that count, and not those of the part's owner" {
  low_b_flat = melody_of(0, "C4 Bb3")
  expect on_part(:oboe, :flute, low_b_flat) == :yes
  expect on_part(:flute, :oboe, low_b_flat) == :out_of_range
  expect players_suited(:flute, low_b_flat) == [:oboe]
  expect players_suited(:flute, melody_of(0, "F#6")) == [:flute]
  expect players_suited(:flute, melody_of(0, "Bb3 F#6")).is_empty()
}

expect parts_at_pitch(:soprano_sax) == [:clarinet, :trumpet, :soprano_sax]
expect parts_at_pitch(:tenor_sax) == [:tenor_sax]
