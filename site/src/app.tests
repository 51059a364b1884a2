import test_tabs { BrowserTab, css, open_tab, wait }
import ./helpers/page { respelling_switch }
import ./music/instrument { quartet }

with test_tabs

test "the real synthesizer plays every instrument without complaint" {
  tab = open_tab("/")

  // Asking about layout moves the test to Chromium, which has Web Audio.
  expect not tab.overflows_horizontally(css("html"))
  for player in quartet { tab.click("Move the melody to the {player.name}") }
  wait(4s)
  expect tab.count(css(".sounding")) == 0 and tab.browser_messages().is_empty()
}

test "nothing spills off a phone, even in the longest key and the highest octave" {
  tab = open_tab("/")
  tab.resize(each(340, 700), 800)
  tab.click("A♯ minor")
  tab.click("Octave up")
  tab.click(respelling_switch)
  expect not tab.overflows_horizontally(css("html"))
}

test "only one thing plays at a time" {
  tab = open_tab("/")
  tab.click("Hear your tune")
  expect tab.count(css("#editor .sounding")) == 1
  tab.click("Hear Flute")
  wait(1s)
  expect tab.texts(css(".sounding .name")) == ["F"] and tab.count(css("#line-flute .sounding")) == 1
}

test "a reader who presses things at random breaks nothing" {
  set_time_limit(120s)
  open_tab("/").run_random_steps(80)
}

// These buttons take one step at a time, so a reader presses them again without aiming again.
const steppers: List<(Text, Text)> = [
  ("#editor", "Move the note down"),
  ("#editor", "Move the note up"),
  ("#guess", "Slide down a semitone"),
  ("#guess", "Slide up a semitone"),
]

// How far down the window each of a figure's buttons and staff lines is.
fn heights_in(tab: BrowserTab, figure: Str) -> List<F64> {
  tab.bounding_boxes(css("{figure} :is(button, .lines)")).map(box => box.y.round())
}

test "a figure's buttons and staves stay still while one of them steps as far as it can go" {
  set_time_limit(120s)
  (figure, button) = each(steppers)
  tab = open_tab("/")
  tab.resize(each(320, 540, 1280), 800)
  tab.hover(button)
  before = heights_in(tab, figure)
  while tab.is_enabled(button) {
    tab.click(button)
    expect heights_in(tab, figure) == before
  }
}
