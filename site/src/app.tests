import test_tabs { css, open_tab, wait }
import ./sound/listening { QuietSpeaker, last_heard }
import ./reading { read_staff }

with test_tabs

test "each part is drawn with its own signature and accidentals" {
  tab = open_tab("/")
  expect read_staff(tab, ".voice-flute") == "bB4 | D4 E4 F4 G4 A4 F4 A4 #G4 E4 G4 nG4 bE4 G4"
  expect read_staff(tab, ".voice-saxophone")
    == "#F5 #C5 | B4 C5 D5 E5 F5 D5 F5 #E5 C5 E5 nE5 nC5 E5"
}

test "a part sounds the melody, and its notes light up in turn" with Speaker = QuietSpeaker {} {
  tab = open_tab("/")
  tab.click("Hear the horn")
  expect last_heard(:wind(:horn)) == [62, 64, 65, 67, 69, 65, 69, 68, 64, 68, 67, 63, 67]
  wait(500ms)
  expect tab.texts(css(".sounding .name")) == ["B"]
  tab.click("Hear the horn")
  expect tab.count(css(".sounding")) == 0
}

test "the real synthesizer plays every instrument without complaint" {
  tab = open_tab("/")

  // Asking about layout moves the test to Chromium, which has Web Audio.
  expect not tab.overflows_horizontally(css("html"))
  for player in Instrument.all { tab.click("Hear the {player.name}") }
  wait(7s)
  expect tab.count(css(".sounding")) == 0 and tab.browser_messages().is_empty()
}
