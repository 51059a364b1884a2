// No note's name touches the next, on any staff, however crowded it is.
import test_tabs { BrowserTab, css, open_tab, wait }
import ./helpers/legibility { expect_legible }
import ./helpers/page { respelling_switch }
import ./music/songbook { Song }
import ./sound/listening { QuietSpeaker }
import ./sound/synthesizer { Speaker }

with test_tabs, Speaker = QuietSpeaker {}

fn open_in_a_sharp_minor(width: Int) -> BrowserTab {
  tab = open_tab("/")
  tab.set_reduced_motion(true)
  tab.resize(width, 800)
  tab.click("A♯ minor")
  tab.click(respelling_switch)
  tab
}

type Sign = lowered | plain | raised

fn inflect(tab: BrowserTab, position: Int, sign: Sign) {
  tab.press_in(css("#tune-{position}"), "enter")
  tab.click(css("#editor .segmented button:nth-child({Int(sign) + 1})"))
}

test "three raised notes in the sharpest key have names that don't touch on a phone" {
  tab = open_in_a_sharp_minor(each(360, 390))
  for position in 0..3 { inflect(tab, position, :raised) }
  for staff in ["#line-saxophone", "#stand-saxophone"] {
    expect tab.texts(css("{staff} .name"))[..4] == ["F♯♯♯", "G♯♯♯", "A♯♯", "B♯"]
  }

  expect_legible(tab)
}

test "no names touch in any song, with every note raised or lowered, even on a tilted stand" {
  set_time_limit(120s)
  (song, sign) = each(
    (Song.mountain_king, Sign.raised),
    (:fur_elise, :raised),
    (:beautiful_dreamer, :lowered),
    (:frere_jacques, :lowered),
    (:twinkle, :raised),
  )
  tab = open_in_a_sharp_minor(360)
  tab.type("Start from", song.title)
  tab.click(
    css(
      if sign == :raised { ".spiral button:last-of-type" } else { ".spiral button:first-of-type" }
    )
  )
  for position in 0..song.tune().notes.size {
    inflect(tab, position, sign)
    expect_legible(tab)
  }

  // These widths are on each side of every change of layout.
  for parts in ["“Somebody dropped the folders.”", "Put it right"] {
    tab.click(parts)
    wait(300ms)
    for width in [1280, 901, 900, 701, 700, 641, 640, 430, 375, 360] {
      tab.resize(width, 800)
      expect_legible(tab)
    }
  }
}

fn sizes(tab: BrowserTab, within: Str) -> List<(F64, F64)> {
  tab.bounding_boxes(css("{within} .name")).map(box => (box.width, box.height))
}

fn is_same_size(a: (F64, F64), b: (F64, F64)) -> Bool {
  (a.0 - b.0).abs() < 0.05 and (a.1 - b.1).abs() < 0.05
}

test "names that have room keep their size beside crowded ones, and the others get theirs back" {
  staff = each("#line-flute", "#stand-flute")
  tab = open_in_a_sharp_minor(360)
  before = sizes(tab, staff)

  for position in 0..2 { inflect(tab, position, :raised) }
  for i, size in sizes(tab, staff) { expect i < 2 or is_same_size(size, before[i]) }

  for position in 0..2 { inflect(tab, position, :plain) }
  for i, size in sizes(tab, staff) { expect is_same_size(size, before[i]) }
}
