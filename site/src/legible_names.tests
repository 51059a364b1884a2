// Measures the names below every staff on the page, as the browser has drawn them.
import test_tabs { BoundingBox, BrowserTab, css, open_tab }
import ./sound/listening { QuietSpeaker }
import ./sound/synthesizer { Speaker }

with test_tabs, Speaker = QuietSpeaker {}

fn open_in_a_sharp_minor(width: Int) -> BrowserTab {
  tab = open_tab("/")
  tab.set_reduced_motion(true)
  tab.resize(width, 800)
  tab.click("A♯ minor")
  tab.click("Respell a part if it has a simpler key")
  tab
}

type Sign = lowered | plain | raised

fn inflect(tab: BrowserTab, position: Int, sign: Sign) {
  tab.press_in(css("#tune-{position}"), "enter")
  tab.click(css("#editor .segmented button:nth-child({Int(sign) + 1})"))
}

fn middle(box: BoundingBox) -> F64 { box.x + box.width / 2.0 }

// Each name stands under its own note, and at least 2 pixels clear of the next one.
fn expect_legible(tab: BrowserTab) {
  names = tab.bounding_boxes(css(".staff .name"))
  notes = tab.bounding_boxes(css(".staff .halo"))
  for i, name in names {
    expect (middle(name) - middle(notes[i])).abs() < notes[i].width / 4.0

    // A name that's further left than the last is the first of another staff.
    if i > 0 and middle(notes[i - 1]) < middle(notes[i]) {
      expect name.x - (names[i - 1].x + names[i - 1].width) >= 2.0
    }
  }
}

test "three raised notes in the sharpest key have names that don't touch on a phone" {
  tab = open_in_a_sharp_minor(each(360, 390))
  for position in 0..3 { inflect(tab, position, :raised) }
  for staff in ["#line-saxophone", "#stand-saxophone"] {
    expect tab.texts(css("{staff} .name"))[..4] == ["F♯♯♯", "G♯♯♯", "A♯♯", "B♯"]
  }

  expect_legible(tab)
}
