// In the score a finger drags only the selected note, so that a swipe anywhere else can scroll.
// How far a swipe scrolls here depends on how busy the machine is, so test/use_each_pointer.py
// measures that.
import test_tabs { BrowserTab, css, open_blank_tab, wait }
import ./helpers/page { pitch_of, redo_in, score_note, tune_note, undo_in }
import ./sound/listening { QuietSpeaker, last_heard }
import ./sound/synthesizer { Speaker }
import ./sound/tones { Voice }

with test_tabs, Speaker = QuietSpeaker {}

fn open_on_a_touch_screen() -> BrowserTab {
  tab = open_blank_tab()
  tab.add_touch_screen()
  tab.visit("/")
  tab.set_reduced_motion(true)
  tab.resize(390, 800)
  tab
}

// Puts a finger on the middle of a note, moves it this far and lifts it. Returns how far up the
// window its staff has gone.
fn swipe(tab: BrowserTab, line: Str, number: Int, up: F64, right: F64 = 0.0) -> F64 {
  (note, staff) = (score_note(line, number), css("#line-{line} .lines"))
  box = tab.bounding_box(note)
  if not (250.0 < box.y < 550.0) {
    tab.hover(note)
    tab.scroll_by(note, 0.0, tab.bounding_box(note).y - 400.0)
  }

  (x, y) = (box.width / 2.0, box.height / 2.0)
  tab.finger_down(note, x, y)
  before = tab.bounding_box(staff).y
  tab.finger_move(note, x + right, y - up)

  // Without a pause it would be a flick, and the page would go on scrolling.
  wait(200ms)
  tab.finger_up()
  before - tab.bounding_box(staff).y
}

fn selected(tab: BrowserTab) -> Text? { tab.attribute(css("#editor .selected"), "aria-label") }

test "a swipe from the clarinet's note 8 changes nothing, and after a tap that note can be dragged" {
  tab = open_on_a_touch_screen()
  _ = swipe(tab, "clarinet", 8, 200.0)
  expect pitch_of(tab, tune_note(8)) == "G♯4" and tab.is_disabled(undo_in("#editor"))
  expect Speaker.play.calls.is_empty() and selected(tab) == "Your tune, note 1"

  tab.tap(score_note("clarinet", 8))
  expect selected(tab) == "Your tune, note 8"
  expect Speaker.play.calls.size == 1 and last_heard(:wind(:clarinet)) == [68]

  expect swipe(tab, "clarinet", 8, 3.5).abs() <= 2.0
  expect pitch_of(tab, tune_note(8)) == "A4"

  tab.tap(undo_in("#score"))
  expect pitch_of(tab, tune_note(8)) == "G♯4"
  tab.tap(redo_in("#score"))
  expect pitch_of(tab, tune_note(8)) == "A4"
}

const staves: List<(Text, Voice)> = [
  ("concert", :piano),
  ("flute", :wind(:flute)),
  ("clarinet", :wind(:clarinet)),
  ("horn", :wind(:horn)),
  ("saxophone", :wind(:saxophone)),
]

// What a swipe has to leave alone: the tune, its history, the selected note and the sound.
fn state_of(tab: BrowserTab) -> (Text?, Bool, Text?, Int, Int) {
  (
    tab.attribute(css("#line-concert .staff"), "aria-label"),
    tab.is_disabled(undo_in("#editor")),
    selected(tab),
    Speaker.play.calls.size,
    Speaker.silence.calls.size,
  )
}

// How far up and how far right.
const swipes: List<(F64, F64)> = [
  (120.0, 0.0), (-120.0, 0.0), (40.0, 20.0), (0.0, -40.0), (-40.0, 0.0),
]

test "a swipe in any direction, from any note but the selected one, changes nothing" {
  set_time_limit(120s)
  seat = each(0..5)
  (line, _) = staves[seat]
  chosen = 3 * seat + 1
  tab = open_on_a_touch_screen()
  tab.tap(score_note(line, chosen))
  tab.tap("Hear all four parts")
  before = state_of(tab)
  for number in 1..=13 {
    if number == chosen { continue }
    (up, right) = swipes[(number + seat) % swipes.size]
    _ = swipe(tab, line, number, up, right: right)
    expect state_of(tab) == before
  }
}

test "on any staff, a tap selects a note and sounds it once, and then any staff can drag it" {
  set_time_limit(120s)
  tab = open_on_a_touch_screen()
  for seat, (number, height, moved) in [
    (2, 64, "G4"),
    (5, 69, "C5"),
    (6, 65, "A4"),
    (12, 63, "G4"),
    (13, 67, "B♭4"),
  ] {
    (line, voice) = staves[seat]

    // The second tap is on a note that's already selected. A finger often slips a little.
    for slip in [6.0, 0.0] {
      sounds = Speaker.play.calls.size
      expect swipe(tab, line, number, slip) == 0.0
      expect selected(tab) == "Your tune, note {number}"
      expect Speaker.play.calls.size == sounds + 1 and last_heard(voice) == [height]
    }

    expect swipe(tab, staves[(seat + 2) % 5].0, number, 7.0).abs() <= 2.0
    expect pitch_of(tab, tune_note(number)) == moved
  }
}

// The browser doesn't scroll for a second finger, and so doesn't say that it has swiped.
test "while one finger drags a note, another's swipe does nothing, and its tap ends the drag" {
  (held, other) = (score_note("horn", 1), score_note("horn", 8))
  tab = open_on_a_touch_screen()
  tab.finger_down(held, 9.0, 15.0)
  tab.finger_move(held, 9.0, 8.0)
  before = state_of(tab)
  tab.finger_down(other, 9.0, 15.0, finger: 2)
  tab.finger_move(other, 9.0, -45.0, finger: 2)
  tab.finger_up(finger: 2)
  expect state_of(tab) == before

  tab.finger_down(other, 9.0, 15.0, finger: 2)
  tab.finger_up(finger: 2)
  tab.finger_move(held, 9.0, -20.0)
  tab.finger_up()
  expect selected(tab) == "Your tune, note 8" and last_heard(:wind(:horn)) == [68]
  expect (pitch_of(tab, tune_note(1)), pitch_of(tab, tune_note(8))) == ("F4", "G♯4")
}

test "of two fingers on a staff's other notes, only the later one taps, whichever is lifted first" {
  tab = open_on_a_touch_screen()
  tab.finger_down(score_note("horn", 4), 9.0, 15.0)
  tab.finger_down(score_note("horn", 8), 9.0, 15.0, finger: 2)
  for finger in each([1, 2], [2, 1]) { tab.finger_up(finger: finger) }
  expect selected(tab) == "Your tune, note 8"
  expect Speaker.play.calls.size == 1 and last_heard(:wind(:horn)) == [68]
}

test "a mouse in the score, and a finger in the second chapter, drag any note at once" {
  tab = open_on_a_touch_screen()
  tab.point_at(score_note("horn", 8), 9.0, 15.0)
  tab.pointer_down()
  tab.point_at(score_note("horn", 8), 9.0, 8.0)
  tab.pointer_up()
  expect pitch_of(tab, tune_note(8)) == "B♭4"

  tab.finger_down("Your tune, note 2", 9.0, 30.0)
  tab.finger_move("Your tune, note 2", 9.0, 5.0)
  tab.finger_up()
  expect pitch_of(tab, tune_note(2)) == "C5"
}
