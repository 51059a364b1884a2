import ../music/songbook { Song }

test "a horn sounds a fifth below its page, and each note waits for the one before it" {
  tones = Stand { voice: :wind(:horn), page: Song.beautiful_dreamer.tune().melody() }.tones()
  expect tones.map(tone => tone.height) == [68, 67, 68, 63, 60, 58, 57, 58, 65]
  expect tones.map(tone => tone.start) == [0, 1, 2, 3, 5, 6, 7, 8, 9]
}

test "frequencies" {
  (height, hertz) = each((69, "440.00"), (60, "261.63"), (81, "880.00"))
  expect Tone { voice: :piano, height, start: 0, beats: 1 }.frequency().to_fixed(2) == hertz
}
