// In the score a finger drags only the selected note, so that a swipe anywhere else can scroll.
import test_tabs { BrowserTab, css, open_blank_tab, wait }
import ./sound/listening { QuietSpeaker, last_heard }
import ./sound/synthesizer { Speaker }

with test_tabs, Speaker = QuietSpeaker {}

fn open_on_a_phone() -> BrowserTab {
  tab = open_blank_tab()
  tab.add_touch_screen()
  tab.visit("/")
  tab.set_reduced_motion(true)
  tab.resize(390, 800)
  tab
}

fn note_on(line: Str, number: Int) -> Text { css("#line-{line} .handle:nth-of-type({number})") }

// Puts a finger on the middle of a note, moves it this far and lifts it. Returns how far up the
// window its staff has gone.
fn swipe(tab: BrowserTab, line: Str, number: Int, up: F64, right: F64 = 0.0) -> F64 {
  (note, staff) = (note_on(line, number), css("#line-{line} .lines"))
  box = tab.bounding_box(note)
  (x, y) = (box.width / 2.0, box.height / 2.0)
  tab.finger_down(note, x, y)
  before = tab.bounding_box(staff).y
  tab.finger_move(note, x + right, y - up)

  // Without a pause it would be a flick, and the page would go on scrolling.
  wait(200ms)
  tab.finger_up()
  before - tab.bounding_box(staff).y
}

fn pitch_of(tab: BrowserTab, number: Int) -> Text? {
  tab.attribute("Your tune, note {number}", "aria-valuetext")
}

fn selected(tab: BrowserTab) -> Text? { tab.attribute(css("#editor .selected"), "aria-label") }

test "a swipe from the clarinet's note 8 scrolls, and after a tap that note can be dragged" {
  tab = open_on_a_phone()
  scrolled = swipe(tab, "clarinet", 8, 200.0)
  expect pitch_of(tab, 8) == "G♯4" and tab.is_disabled(css("#editor button", text: "Undo"))
  expect scrolled > 150.0
  expect Speaker.play.calls.is_empty() and selected(tab) == "Your tune, note 1"

  tab.tap(note_on("clarinet", 8))
  expect selected(tab) == "Your tune, note 8"
  expect Speaker.play.calls.size == 1 and last_heard(:wind(:clarinet)) == [68]

  expect swipe(tab, "clarinet", 8, 3.5).abs() <= 2.0
  expect pitch_of(tab, 8) == "A4"
}
