import test_tabs { css, open_tab, wait }
import ./music/instrument { Instrument }

with test_tabs

test "the real synthesizer plays every instrument without complaint" {
  tab = open_tab("/")

  // Asking about layout moves the test to Chromium, which has Web Audio.
  expect not tab.overflows_horizontally(css("html"))
  for player in Instrument.all { tab.click("Move the melody to the {player.name}") }
  wait(4s)
  expect tab.count(css(".sounding")) == 0 and tab.browser_messages().is_empty()
}
