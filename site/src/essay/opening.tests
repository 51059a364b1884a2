import test_tabs { BrowserTab, css, open_tab, wait }
import ../music/instrument { quartet }
import ../helpers/signs_from_markup { read_staff }
import ../sound/listening { QuietSpeaker, last_heard }
import ../sound/synthesizer { Speaker }

with test_tabs, Speaker = QuietSpeaker {}

const twinkle = [60, 60, 67, 67, 69, 69, 67]

fn caption(tab: BrowserTab) -> Text { tab.texts(css("#opening [role=status]")).join("") }

test "the melody is rewritten for each staff that it's dragged over, and sounds the same" {
  tab = open_tab("/")
  expect read_staff(tab, ".melody-card") == "| C4 C4 G4 G4 A4 A4 G4"
  expect tab.count(css("#opening .blank")) == 3

  row_height = tab.bounding_box(css(".melody-card")).height
  tab.point_at(css("#opening .staves"), 300.0, row_height * 0.5)
  tab.pointer_down()
  tab.point_at(css("#opening .staves"), 300.0, row_height * 1.4)
  expect read_staff(tab, ".melody-card") == "#F5 #C5 | D4 D4 A4 A4 B4 B4 A4"
  tab.point_at(css("#opening .staves"), 300.0, row_height * 2.3)
  tab.pointer_up()
  expect read_staff(tab, ".melody-card") == "#F5 | G4 G4 D5 D5 E5 E5 D5"
  expect read_staff(tab, "#opening button.voice-clarinet") == "#F5 #C5 | D4 D4 A4 A4 B4 B4 A4"
  expect tab.count(css("#opening .blank")) == 1
  expect caption(tab) == "The horn reads it in G major. You hear C major."
  expect tab.texts(css("#opening .heard text")) == ["C", "C", "G", "G", "A", "A", "G"]
  expect last_heard(:wind(:horn)) == twinkle
}

test "a drag that the browser interrupts puts the card back, and plays nothing" {
  tab = open_tab("/")
  tab.finger_down(css("#opening .staves"), 300.0, 50.0)
  tab.finger_move(css("#opening .staves"), 300.0, 400.0)
  expect caption(tab) == "The saxophone reads it in A major. You hear C major."
  tab.cancel_touch()
  expect caption(tab) == "The flute reads it in C major. You hear C major."
  expect Speaker.play.calls.is_empty()
}

test "a click or the arrow keys move the card too, and it stops at the last staff" {
  tab = open_tab("/")
  tab.click("Move the melody to the horn")
  for _ in 0..2 { tab.press_in("The melody", "down") }
  expect caption(tab) == "The saxophone reads it in A major. You hear C major."
  expect last_heard(:wind(:saxophone)) == twinkle
}

test "all four sound the same pitches, which light up in turn until they're stopped" {
  tab = open_tab("/")
  tab.click("Hear all four at once")
  for reader in quartet { expect last_heard(:wind(reader)) == twinkle }
  wait(900ms)
  expect tab.texts(css("#opening button .sounding .name")) == ["G", "A", "D", "E"]
  expect tab.texts(css("#opening .heard .lit text")) == ["G"]

  silences = Speaker.silence.calls.size
  tab.click("Hear all four at once")
  expect tab.count(css(".sounding")) == 0 and Speaker.silence.calls.size == silences + 1
}
