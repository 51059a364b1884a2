// Where each thing goes on a treble staff. Its lines are 10 units apart, and the top one is at 0.
import ../music/melody { Beats, Melody }
import ../music/pitch { Pitch }
import ./accidentals

pub const step_height = 5
pub const staff_height = 40
pub const sign_width = 10
pub const signature_x = 44

const top_line_step = 38
const time_signature_width = 34
const bar_line_share = 4

// How far a note's head and its accidental can reach above or below its middle.
const note_reach = 19

// The clef reaches this far above and below the staff.
const clef_reach = 19

// The row of note names, at the foot of a frame.
pub const names_height = 16

pub fn y_of(step: Int) -> Int { (top_line_step - step) * step_height }

// The box that a staff is drawn in. Staves that share a width and the room for a signature have
// their notes one above another.
pub data Frame { width: Int, signature_room: Int, top: Int, bottom: Int }

pub fn Frame.height(self) -> Int { @bottom - @top }

// The smallest frame that holds any of these melodies, with at least `margin` above and below the
// staff.
pub fn frame_for(
  melodies: [Melody],
  width: Int,
  signature_room: Int,
  margin: Int = clef_reach,
) -> Frame {
  var top = -margin, bottom = staff_height + margin
  for note in melodies.flat_map(melody => melody.notes) {
    top = min(top, y_of(note.pitch.step) - note_reach)
    bottom = max(bottom, y_of(note.pitch.step) + note_reach)
  }

  Frame { width, signature_room, top, bottom: bottom + names_height }
}

// How many signs the longest of these melodies' signatures has.
pub fn signature_room(melodies: [Melody]) -> Int {
  melodies.map(melody => accidentals.signature(melody.key).size).max() else 0
}

pub fn Frame.time_signature_x(self) -> Int { signature_x + @signature_room * sign_width + 8 }

// The middle of each note's head, and each bar line that comes between two notes.
pub data Columns { notes: List<Int>, bar_lines: List<Int> }

// Only the rhythm decides these, so no note moves sideways when another gets an accidental.
pub fn columns(melody: Melody, frame: Frame) -> Columns {
  claim result.notes.size == melody.notes.size

  claim if has_room(melody, frame) { shows_the_bars(melody, result.notes, result.bar_lines) }

  var notes = List<Int>(), bar_lines = List<Int>(), used = 0
  for i, note in melody.notes {
    invariant notes.size == i and 0 <= used <= 20 * i
    invariant every at in notes { 0 <= at < used - bar_line_share }
    invariant every at in bar_lines { at >= 0 }
    invariant shows_the_bars(melody, notes, bar_lines)

    if i > 0 and note.bar != melody.notes[i - 1].bar {
      bar_lines.push(used - bar_line_share)
      used += bar_line_share
    }

    notes.push(used)
    used += share_of(note.beats)
  }

  left = frame.time_signature_x() + time_signature_width
  room = frame.width - left
  prove if room >= used > 0 {
    every a in notes + bar_lines {
      every b in notes + bar_lines {
        if a < b { a * room / used < b * room / used }
      }
    }
  }

  Columns {
    notes: notes.map(at => left + at * room / used),
    bar_lines: bar_lines.map(at => left + at * room / used),
  }
}

// On a staff with less than 20 units for each note, two things may be rounded to the same place.
spec fn has_room(melody: Melody, frame: Frame) -> Bool {
  frame.width - frame.time_signature_x() - time_signature_width >= 20 * melody.notes.size
}

// The notes go from left to right. There's a bar line between two of them wherever the bar changes,
// and nowhere else.
spec fn shows_the_bars(melody: Melody, notes: [Int], bar_lines: [Int]) -> Bool {
  notes.size <= melody.notes.size
    and (every i in 1..notes.size { notes[i - 1] < notes[i] })
    and (every i in 1..notes.size {
      melody.notes[i - 1].bar == melody.notes[i].bar
        or any x in bar_lines { notes[i - 1] < x < notes[i] }
    })
    and every x in bar_lines {
      any i in 1..notes.size {
        melody.notes[i - 1].bar != melody.notes[i].bar and notes[i - 1] < x < notes[i]
      }
    }
}

// A longer note gets more room, though not in proportion.
table share_of(beats: Beats) -> Int {
  1    => 10
  2    => 14
  else => 16
}

// The heights of the short lines that a note needs above or below the staff.
pub fn ledger_lines(step: Int) -> List<Int> {
  // They carry on the staff's own lines, from A5 upward or from C4 downward, as far as the note.
  spec a5 = Pitch(:a, 5).step
  spec c4 = Pitch(:c, 4).step
  claim result.size
    == if step >= a5 { (step - a5) / 2 + 1 } else if step <= c4 { (c4 - step) / 2 + 1 } else { 0 }
  claim every i, y in result {
    y == y_of(if step >= a5 { a5 + 2 * i } else { c4 - 2 * i })
  }

  y = y_of(step)
  var lines = List<Int>()
  for above in 10..=-y by 10 { lines.push(-above) }
  for below in staff_height + 10..=y by 10 { lines.push(below) }
  lines
}

// A stem points at the middle line, and a far-off note's stem reaches it.
pub fn stem_length(step: Int) -> Int {
  to_middle = staff_height / 2 - y_of(step)
  if to_middle < 0 { min(to_middle, -34) } else { max(to_middle, 34) }
}
