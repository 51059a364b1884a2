// Which sharps, flats and naturals get printed. A part is only right if a player who follows
// either habit of reading takes each note for the one that was meant.
import ../music/key { Key }
import ../music/melody { Melody }
import ../music/pitch

// One sign of a key signature.
pub data Sign { step: Int, accidental: Int }

// Players differ on what an accidental applies to, for the rest of its bar.
pub type Habit = own_line | every_octave

// Where a treble staff has them: F5 C5 G5 D5 A4 E5 B4, and B4 E5 A4 D5 G4 C5 F4.
const sharp_steps = [38, 35, 39, 36, 33, 37, 34]
const flat_steps = [34, 37, 33, 36, 32, 35, 31]

pub fn signature(key: Key) -> List<Sign> {
  steps = if key.fifths < 0 { flat_steps } else { sharp_steps }
  steps
    .map(step => Sign { step, accidental: key.accidental_at(step) })
    .filter(sign => sign.accidental != 0)
}

// The accidental to print before a note, if it needs one. Zero is a natural.
pub fn printed(melody: Melody, position: Size) -> Int? {
  note = melody.notes[position]
  is_needed = Habit.all.any(
    habit => note.pitch.accidental != in_force(melody, habit, note.pitch.step, note.bar, position)
  )
  if is_needed or needs_reminder(melody, position) { note.pitch.accidental } else { none }
}

fn Habit.carries(self, from: Int, to: Int) -> Bool {
  match self {
    :own_line => from == to
    :every_octave => pitch.letter_at(from) == pitch.letter_at(to)
  }
}

// What a player with this habit would take a bare note on this line for, after the first `count`
// notes.
fn in_force(melody: Melody, habit: Habit, step: Int, bar: Int, count: Size) -> Int {
  latest =
    melody.notes[..count].last_where(it => habit.carries(it.pitch.step, step) or it.bar != bar)
  if latest is some(note) and note.bar == bar { return note.pitch.accidental }
  melody.key.accidental_at(step)
}

// A bar line cancels an accidental, but engravers say so in the next bar as a courtesy.
fn needs_reminder(melody: Melody, position: Size) -> Bool {
  note = melody.notes[position]
  last =
    melody.notes[..position].last_where(it => it.pitch.step == note.pitch.step) else return false
  last.bar == note.bar - 1 and last.pitch.accidental != note.pitch.accidental
}

// What a player takes these signs to do to a line or space. A sign applies to its letter in every
// octave.
spec fn by_signs(signs: [Sign], step: Int) -> Int {
  signs.first_where(sign => sign.step.floor_mod(7) == step.floor_mod(7))?.accidental else 0
}

// There's a sign for each sharp or flat, up to seven. Sharps go up by fifths from F, and flats go
// down by fifths from B.
pub proof fn signature_is_in_order(key: Key) {
  spec signs = signature(key)
  claim signs.size == min(key.fifths.abs(), 7)
  claim every i, sign in signs {
    pitch.letter_at(sign.step).fifths == if key.fifths > 0 { i - 1 } else { 5 - i }
  }
}

pub proof fn signature_shows_the_key(key: Key, step: Int) {
  claim by_signs(signature(key), step) == key.accidental_at(step)

  // Every letter has a place in a signature, and each sign that's printed is the key's own.
  spec steps = if key.fifths < 0 { flat_steps } else { sharp_steps }
  prove any at in steps { at.floor_mod(7) == step.floor_mod(7) }
  prove every sign in signature(key) { sign.accidental == key.accidental_at(sign.step) }
}

// A player sees only what's printed. From the note at `position`, she looks back for an accidental
// that she'd apply to this line. If she comes to a bar line first, she goes by the signs of the
// signature.
spec fn as_read(melody: Melody, habit: Habit, step: Int, position: Size) -> Int {
  require position < melody.notes.size

  note = melody.notes[position]
  applies = match habit {
    :own_line => note.pitch.step == step
    :every_octave => note.pitch.step.floor_mod(7) == step.floor_mod(7)
  }

  if applies and printed(melody, position) is some(sign) { return sign }
  if position == 0 or melody.notes[position - 1].bar != note.bar {
    return by_signs(signature(melody.key), step)
  }

  as_read(melody, habit, step, position - 1)
}

// This only rules out numbers so large that they overflow.
spec fn can_be_printed(melody: Melody) -> Bool {
  signature(melody.key) returns _ and every position, note in melody.notes {
    printed(melody, position) returns _ and melody.key.accidental_at(note.pitch.step) returns _
  }
}

proof fn reader_keeps_up(melody: Melody, habit: Habit, step: Int, position: Size) {
  require position < melody.notes.size
  require can_be_printed(melody) and melody.key.accidental_at(step) returns _
  claim as_read(melody, habit, step, position)
    == in_force(melody, habit, step, melody.notes[position].bar, position + 1)

  signature_shows_the_key(melody.key, step)
  if position > 0 { reader_keeps_up(melody, habit, step, position - 1) }
}

pub proof fn reads_as_meant(melody: Melody, habit: Habit, position: Size) {
  require position < melody.notes.size and can_be_printed(melody)

  spec note = melody.notes[position]
  claim as_read(melody, habit, note.pitch.step, position) == note.pitch.accidental

  reader_keeps_up(melody, habit, note.pitch.step, position)
}
