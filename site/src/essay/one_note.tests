import test_tabs { css, open_tab }
import ../music/instrument { quartet }
import ../sound/listening { QuietSpeaker, last_heard }
import ../sound/synthesizer { Speaker }

with test_tabs, Speaker = QuietSpeaker {}

fn chord() -> List<Int> { quartet.flat_map(player => last_heard(:wind(player))) }

test "a written C comes out as four pitches" {
  tab = open_tab("/")
  expect tab.texts(css("#one-note .read text")) == ["C", "C", "C"]
  expect tab.texts(css("#one-note .heard text")) == ["C", "B♭", "F", "E♭"]
  expect tab.count(css(".white.pressed")) == 2 and tab.count(css(".black.pressed")) == 2
  expect tab.has_text(css("#one-note .voice-horn"), "Sounds a perfect fifth lower")
  tab.click("Hear them together")
  expect chord() == [72, 70, 65, 63]
}

test "to sound one C, the players read four notes" {
  tab = open_tab("/")
  tab.click("Everyone sounds C")
  expect tab.texts(css("#one-note .read text")) == ["D", "G", "A"]
  expect tab.texts(css("#one-note .heard text")) == ["C", "C", "C", "C"]
  expect tab.count(css(".pressed")) == 1
  expect chord() == [60, 60, 60, 60]
}

test "a lane plays its own instrument alone" {
  tab = open_tab("/")
  tab.click("The clarinet reads C and sounds B♭")
  expect chord() == [70]
}

test "each sound is drawn above the key that's pressed for it" {
  tab = open_tab("/")
  dots = tab.bounding_boxes(css("#one-note .heard circle"))
  (white, black) = (tab.bounding_boxes(css(".white")), tab.bounding_boxes(css(".black")))

  // These are the top C, B♭, F and E♭.
  for i, below in [white[7], black[4], white[3], black[1]] {
    expect below.x < dots[i].x + dots[i].width / 2.0 < below.x + below.width
  }

  expect tab.bounding_boxes(css(".pressed")) == [white[3], white[7], black[1], black[4]]
}
