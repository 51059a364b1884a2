import test_tabs { css, open_tab, wait }
import ./music/instrument { Instrument }

with test_tabs

test "the real synthesizer plays every instrument without complaint" {
  tab = open_tab("/")

  // Asking about layout moves the test to Chromium, which has Web Audio.
  expect not tab.overflows_horizontally(css("html"))
  for player in Instrument.all { tab.click("Move the melody to the {player.name}") }
  wait(4s)
  expect tab.count(css(".sounding")) == 0 and tab.browser_messages().is_empty()
}

test "nothing spills off a phone, even in the longest key and the highest octave" {
  tab = open_tab("/")
  tab.resize(each(340, 700), 800)
  tab.click("A♯ minor")
  tab.click("Octave up")
  tab.click("Respell a part if it has a simpler key")
  expect not tab.overflows_horizontally(css("html"))
}

test "only one thing plays at a time" {
  tab = open_tab("/")
  tab.click("Hear your tune")
  expect tab.count(css("#editor .sounding")) == 1
  tab.click("Hear Flute")
  wait(1s)
  expect tab.texts(css(".sounding .name")) == ["F"] and tab.count(css("#line-flute .sounding")) == 1
}

test "a reader who presses things at random breaks nothing" {
  set_time_limit(120s)
  open_tab("/").run_random_steps(80)
}
