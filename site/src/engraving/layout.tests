import ../music/helpers { melody_of }
import ../music/pitch { Pitch }
import ../music/songbook { Song }

test "F5 is on the top line, and E4 is on the bottom one" {
  expect y_of(Pitch(:f, 5).step) == 0 and y_of(Pitch(:e, 4).step) == staff_height
}

test "ledger lines reach a note, and go no further" {
  expect ledger_lines(Pitch(:d, 4).step) == [] and ledger_lines(Pitch(:g, 5).step) == []
  expect ledger_lines(Pitch(:c, 4).step) == [50] and ledger_lines(Pitch(:g, 3).step) == [50, 60]
  expect ledger_lines(Pitch(:b, 5).step) == [-10] and ledger_lines(Pitch(:c, 6).step) == [-10, -20]
}

test "stems go down from the middle line and above" {
  expect [Pitch(:a, 4), Pitch(:b, 4), Pitch(:f, 3)].map(it => stem_length(it.step))
    == [-34, 34, -50]
}

test "a frame grows to hold the highest and lowest notes" {
  frame = frame_for([melody_of(0, "C7"), melody_of(0, "C3")], 600, 0)
  expect frame.top == -55 - note_reach and frame.bottom == 85 + note_reach + names_height
}

test "notes keep their distance from each other and from bar lines, even on a narrow staff" {
  melody = each(Song.all).tune().melody()
  found = columns(melody, frame_for([melody], 560, 7))
  expect found.bar_lines.size == melody.notes[melody.notes.size - 1].bar
  for i, x in found.notes {
    expect (found.notes.get(i + 1) else 560) - x >= 24
    expect found.bar_lines.all(line => line - x >= 14 or x - line >= 14)
  }
}
