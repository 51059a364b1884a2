// The last chapter's staves can be far higher or lower than any other, and still have to fit.
import test_tabs { BoundingBox, BrowserTab, css, open_tab }
import ./helpers/legibility { expect_legible }
import ./helpers/notes_from_layout { pitches_read }
import ./sound/listening { QuietSpeaker }
import ./sound/synthesizer { Speaker }

with test_tabs, Speaker = QuietSpeaker {}

const lines: List<Text> = ["#part-in-hand", "#part-needed"]

// Opens the page on a phone, with the two choices that have the lowest part and the highest.
fn open_with_extreme_parts() -> BrowserTab {
  tab = open_tab("/")
  tab.resize(360, 800)
  tab.type("I play", "Piccolo")
  tab.type("The part says", "Baritone Saxophone in E♭")
  tab
}

fn is_inside(inner: BoundingBox, outer: BoundingBox) -> Bool {
  outer.x <= inner.x
    and inner.x + inner.width <= outer.x + outer.width
    and outer.y <= inner.y
    and inner.y + inner.height <= outer.y + outer.height
}

// Each note is inside its staff's box and above the names, and nothing scrolls sideways.
fn expect_in_view(tab: BrowserTab) {
  for line in lines {
    staff = tab.bounding_box(css("{line} .staff"))
    names_top = tab.bounding_boxes(css("{line} .name"))[0].y
    above_names = BoundingBox { ..staff, height: names_top - staff.y }
    for shape in tab.bounding_boxes(css("{line} .note :is(path, circle, .ledger)")) {
      expect is_inside(shape, above_names)
    }
  }

  expect_legible(tab)
  expect not tab.overflows_horizontally(css("html, #part-check, #part-check :is(div, dl, dd, p)"))
}

fn press_and_expect_still(tab: BrowserTab, button: Str) {
  tab.hover(button)
  before = tab.bounding_box(button).y
  tab.click(button)
  expect (tab.bounding_box(button).y - before).abs() <= 2.0
}

test "every note stays in view on a phone as the octave changes, and the button stays still" {
  set_time_limit(120s)
  tab = open_with_extreme_parts()
  press_and_expect_still(tab, "Octave up")
  expect pitches_read(tab, "#part-in-hand").starts_with("B6 C♯7 D7 E7 F♯7 ")
  expect_in_view(tab)

  for _ in 0..2 { press_and_expect_still(tab, "Octave down") }
  expect pitches_read(tab, "#part-needed").starts_with("D2 ")
  expect_in_view(tab)
}

test "the highest and the lowest note that the reader can make are in view" {
  set_time_limit(120s)
  (key, octave, arrow, sign, line, name) = each(
    ("B minor", "Octave up", "up", "B♯", "#part-in-hand", "G♯♯9"),
    ("C minor", "Octave down", "down", "C♭", "#part-needed", "C♭1"),
  )
  tab = open_with_extreme_parts()
  tab.click(key)
  tab.click(octave)
  for _ in 0..14 { tab.press_in("Your tune, note 1", arrow) }
  tab.click(sign)
  expect pitches_read(tab, line).starts_with("{name} ")
  expect_in_view(tab)
}

test "each choice has room for the longest name, even just before the two are stacked" {
  tab = open_with_extreme_parts()
  for width in [360, 640, 680, 720, 725, 1280] {
    tab.resize(width, 800)

    // The name takes about 175 pixels, and the field's padding and arrow about 45.
    for field in tab.bounding_boxes(css("#part-check select")) { expect field.width >= 240.0 }
  }
}
