// Plays a drawn staff as a musician would, from where the browser has put each shape. It goes by
// the five lines, the ledger lines, the bar lines and the signs, and calls none of the page's code.
// For just the signs that are printed, see signs_from_markup.tests.
import test_tabs { BoundingBox, BrowserTab, css }

// `step` counts lines and spaces up from C0, and `bar` counts the bar lines before the note.
pub data ReadNote { step: Int, accidental: Int, beats: Int, bar: Int, is_ringed: Bool }

// The MIDI number of the note as it's written.
pub fn ReadNote.height(self) -> Int {
  12 * (@step / 7 + 1) + [0, 2, 4, 5, 7, 9, 11][@step % 7] + @accidental
}

// Such as "F♯".
pub fn ReadNote.name(self) -> Text {
  sign = if @accidental < 0 { "♭" } else { "♯" }
  "{Char("CDEFGAB"[@step % 7])}{sign.repeat(@accidental.abs())}"
}

pub fn ReadNote.full_name(self) -> Text { "{@name()}{@step / 7}" }

const top_line = 38
const bottom_line = 30

// A shape's middle and size, measured in steps. A shape on the top line has a `y` of `top_line`.
data Shape { x: F64, y: F64, width: F64, height: F64 }

// The line or space that a shape is on. It mustn't be between two.
fn step_at(y: F64) -> Int {
  expect (y - y.round()).abs() < 0.2
  y.round().to_int_clamped(0, 99)
}

fn Shape.is_across(self, x: F64) -> Bool { (x - @x).abs() < @width / 2.0 }

// One staff on the page, with the box of its top line, and how many pixels a step takes.
data Sheet { tab: BrowserTab, within: Text, top: BoundingBox, step_size: F64 }

fn Sheet.shapes(self, selector: Str) -> List<Shape> {
  target = css("{@within} {selector}")
  if @tab.count(target) == 0 { return [] }

  // A wrong part is tilted on its stand, and its lines then rise to the right.
  tilt = @top.height / @top.width
  @tab.bounding_boxes(target).map(box => {
    right = box.x + box.width / 2.0 - @top.x
    down = box.y + box.height / 2.0 - (@top.y + @top.height)
    Shape {
      x: (right - down * tilt) / @step_size,
      y: F64(top_line) - (down + right * tilt) / @step_size,
      width: box.width / @step_size,
      height: box.height / @step_size,
    }
  })
}

data Sign { x: F64, step: Int, semitones: Int }

fn Sheet.signs(self) -> List<Sign> {
  var signs = List<Sign>()
  for (glyph, semitones) in [("sharp", 1), ("double_sharp", 2), ("flat", -1), ("natural", 0)] {
    for shape in @shapes("[data-glyph={glyph}]") {
      // A flat applies to the line that its bowl is on, which is well below its middle.
      y = if semitones < 0 { shape.y - 0.225 * shape.height } else { shape.y }
      signs.push(Sign { x: shape.x, step: step_at(y), semitones })
    }
  }

  signs
}

// A player counts ledger lines outward from the staff, so they have to carry on from its own lines.
fn count_to(head: Shape, ledgers: [Shape]) -> Int {
  step = step_at(head.y)
  var needed = List<Int>()
  for line in 0..=98 by 2 {
    if step <= line < bottom_line or top_line < line <= step { needed.push(line) }
  }

  expect ledgers.filter(it => it.is_across(head.x)).map(it => step_at(it.y)).sorted() == needed
  step
}

fn open_sheet(tab: BrowserTab, within: Str) -> Sheet {
  five_lines = ".lines line:not(.bar)"
  lines = tab.bounding_boxes(css("{within} {five_lines}"))
  sheet = Sheet { tab, within, top: lines[0], step_size: (lines[1].y - lines[0].y) / 2.0 }
  expect sheet.shapes(five_lines).map(line => step_at(line.y)) == [38, 36, 34, 32, 30]

  // The clef says that the lines are a treble staff's, and is centered on them when it curls round
  // G.
  expect sheet.shapes(".staff > g:not([class])").map(clef => step_at(clef.y)) == [34]
  sheet
}

// Notes glide to their places, so a test has to ask for reduced motion before it reads them.
pub fn sight_read(tab: BrowserTab, within: Str) -> List<ReadNote> {
  sheet = open_sheet(tab, within)
  heads = sheet.shapes(".glide > path:not(.stem)").sorted_by(head => head.x.to_int_clamped(0, 999))
  (hollow, dots) = (sheet.shapes(".notes .hollow"), sheet.shapes(".dot"))
  (ledgers, rings) = (sheet.shapes(".ledger"), sheet.shapes(".stray .halo"))

  // A bar line crosses the whole staff, and runs through no note.
  bar_lines = sheet.shapes(".bar")
  expect bar_lines.all(line => step_at(line.y) == 34 and step_at(line.height) == 8)
  expect not bar_lines.any(line => heads.any(head => head.is_across(line.x)))

  signs = sheet.signs()

  // The key signature ends at the time signature, or on a later line well before the first note.
  key_end = sheet.shapes(".meter").first()?.x else heads[0].x - 3.0 * heads[0].width
  signature = signs.filter(sign => sign.x < key_end)

  var notes = List<ReadNote>()
  for i, head in heads {
    step = count_to(head, ledgers)
    bar = bar_lines.count(line => line.x < head.x)
    own = signs.filter(sign => (if i == 0 { key_end } else { heads[i - 1].x }) < sign.x < head.x)

    // A sign is level with its note, on the same side of any bar line, and clear of the note
    // before.
    for sign in own {
      expect sign.step == step and bar_lines.count(line => line.x < sign.x) == bar
      expect not heads.any(other => other.is_across(sign.x))
    }

    in_force = notes.last_where(it => it.step == step and it.bar == bar)?.accidental
      else signature.filter(sign => sign.step % 7 == step % 7).sum(sign => sign.semitones)

    // Some players carry an accidental through every octave of its bar, and must get the same note.
    if own.is_empty()
        and notes.last_where(it => it.step % 7 == step % 7 and it.bar == bar) is some(last) {
      expect last.accidental == in_force
    }

    is_dotted = dots.any(dot => head.x < dot.x < head.x + 3.0 and (dot.y - head.y).abs() < 1.2)
    notes.push(ReadNote {
      step,
      accidental: if own.is_empty() { in_force } else { own.sum(sign => sign.semitones) },
      beats: if is_dotted { 3 } else if hollow.has(head) { 2 } else { 1 },
      bar,
      is_ringed: rings.any(ring => ring.is_across(head.x) and step_at(ring.y) == step),
    })
  }

  notes
}

// The pitches alone, such as "D4 E4 F♯4".
pub fn pitches_read(tab: BrowserTab, within: Str) -> Text {
  sight_read(tab, within).map(note => note.full_name()).join(" ")
}

// Such as "D4 (E4) | F♯4-". A ringed note is in brackets, and a dash holds a note for another beat.
pub fn played(tab: BrowserTab, within: Str) -> Text {
  notes = sight_read(tab, within)
  var words = List<Text>()
  for i, note in notes {
    for _ in (if i == 0 { 0 } else { notes[i - 1].bar })..note.bar { words.push("|") }
    name = if note.is_ringed { "({note.full_name()})" } else { note.full_name() }
    words.push(name + "-".repeat(note.beats - 1))
  }

  words.join(" ")
}
