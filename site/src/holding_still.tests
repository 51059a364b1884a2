// The staff that the reader is working on in the score stays where it is in the window.
// test/hold_still.py has the cases that need every frame watched, or scroll anchoring turned off.
import test_tabs { BrowserTab, css, open_tab }
import ./helpers/page { pitch_of, score_note, warnings_in }
import ./sound/listening { QuietSpeaker }
import ./sound/synthesizer { Speaker }

with test_tabs, Speaker = QuietSpeaker {}

// Opens the page on a phone and on a desktop, with the pointer on a note in the window's middle.
fn open_at(note: Str) -> BrowserTab {
  tab = open_tab("/")
  tab.resize(each(390, 1280), 800)
  tab.hover(note)
  tab.scroll_by(note, 0.0, tab.bounding_box(note).y - 400.0)
  tab.hover(note)
  tab
}

// How far down the window each of a staff's five lines is.
fn lines_of(tab: BrowserTab, line: Str) -> List<F64> {
  tab.bounding_boxes(css("#line-{line} .lines line:not(.bar)")).map(box => box.y)
}

fn expect_still(tab: BrowserTab, line: Str, before: [F64]) {
  for i, y in lines_of(tab, line) { expect (y - before[i]).abs() <= 2.0 }
}

// Carries the note that's held to this many lines and spaces above the staff's top line.
fn carry_to(tab: BrowserTab, line: Str, steps: Int) {
  tab.point_at(css("#line-{line} .staff"), 300.0, -5.0 * F64(steps))
}

type Ending = let_go | escape | undo | arrow_key

test "any staff stays still, however far its note goes and however the drag ends" {
  set_time_limit(120s)
  (line, steps, ending) = each(
    ("concert", 14, Ending.let_go),
    ("flute", -20, :undo),
    ("clarinet", 16, :escape),
    ("horn", 12, :arrow_key),
    ("saxophone", -14, :let_go),
  )
  note = score_note(line, 2)
  tab = open_at(note)
  before = lines_of(tab, line)
  first_pitch = pitch_of(tab, note)

  tab.pointer_down()
  carry_to(tab, line, steps)
  expect pitch_of(tab, note) != first_pitch
  expect_still(tab, line, before)
  match ending {
    :let_go => {}
    :escape => tab.press("escape")
    :undo => tab.press("ctrl+z")
    :arrow_key => tab.press("down")
  }

  tab.pointer_up()
  expect_still(tab, line, before)

  // Each of these resizes the staves above, and no error may build up along the way.
  for (key, count) in [("up", 8), ("right", 1), ("down", 8), ("ctrl+z", 4), ("ctrl+y", 2)] {
    for _ in 0..count {
      tab.press(key)
      expect_still(tab, line, before)
    }
  }
}

test "a staff stays still under a finger, and when what the finger did is undone" {
  note = "Horn in F, note 3"
  tab = open_at(note)

  // A finger's drag leaves the focus where it was.
  tab.tap(note)
  tab.focus("Clarinet in B♭, note 1")
  before = lines_of(tab, "horn")

  tab.finger_down(note, 8.0, 12.0)
  tab.finger_move(note, 8.0, 70.0)
  tab.finger_up()
  expect not warnings_in(tab, "#score").is_empty()
  expect_still(tab, "horn", before)

  tab.press("ctrl+z")
  expect warnings_in(tab, "#score").is_empty()
  expect_still(tab, "horn", before)
}
