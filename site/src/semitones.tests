// The score's two semitone buttons, and the chapters that follow them.
import test_tabs { BrowserTab, css, open_blank_tab, open_tab }
import ./helpers/notes_from_layout { pitches_read }
import ./helpers/page { keys_in, pitch_of, score_note, undo_in, warnings_in }
import ./music/instrument { quartet }
import ./sound/listening { QuietSpeaker, last_heard }
import ./sound/synthesizer { Speaker }

with test_tabs, Speaker = QuietSpeaker {}

const down = "Semitone down"
const up = "Semitone up"
const twinkle = "Twinkle, Twinkle, Little Star"

fn chosen_key(tab: BrowserTab) -> Text {
  tab.attribute(css(".spiral [aria-pressed=true]"), "aria-label") else panic("no key is chosen")
}

fn first_note(tab: BrowserTab) -> Text { pitch_of(tab, score_note("concert", 1)) }

// The key that's chosen after each press.
fn press(tab: BrowserTab, button: Str, times: Int = 1) -> List<Text> {
  var keys = List<Text>()
  for _ in 0..times {
    tab.click(button)
    keys.push(chosen_key(tab))
  }

  keys
}

test "a semitone up takes the parts with it, and another stops the sound" {
  tab = open_tab("/")
  expect press(tab, up) == ["E♭ minor"] and tab.has_text(css(".hub"), "6 flats")
  expect pitches_read(tab, "#line-concert") == "E♭4 F4 G♭4 A♭4 B♭4 G♭4 B♭4 A4 F4 A4 A♭4 F♭4 A♭4"
  expect keys_in(tab, "#score")[2..]
    == ["F minor, 4 flats", "B♭ minor, 5 flats", "C minor, 3 flats"]
  expect quartet.map(player => pitch_of(tab, score_note(player.name, 1)))
    == ["E♭4", "F4", "B♭4", "C5"]

  tab.click("Hear all four parts")
  for player in quartet { expect last_heard(:wind(player))[0] == 63 }
  expect tab.count(css("#score .sounding")) == 5
  silences = Speaker.silence.calls.size
  expect press(tab, up) == ["E minor"]
  expect Speaker.silence.calls.size == silences + 1 and Speaker.play.calls.size == 1
  expect tab.count(css(".sounding")) == 0
}

test "the steps carry on below C, and each is one step to undo" {
  tab = open_tab("/")
  expect press(tab, down, times: 3) == ["C♯ minor", "C minor", "B minor"]
  expect pitches_read(tab, "#line-concert") == "B3 C♯4 D4 E4 F♯4 D4 F♯4 E♯4 C♯4 E♯4 E4 C4 E4"
  expect warnings_in(tab, "#score")
    == ["Too low for the flute: B3 (note 1). Its lowest written note is C4."]

  tab.press("ctrl+z")
  expect (chosen_key(tab), first_note(tab)) == ("C minor", "C4")
    and warnings_in(tab, "#score").is_empty()
}

test "twelve semitones up are the same as an octave up" {
  set_time_limit(120s)
  tab = open_tab("/")
  tab.click("Octave up")
  an_octave_up = tab.screen()
  tab.press("ctrl+z")

  for keynote in "E♭4 E4 F4 F♯4 G4 G♯4 A4 B♭4 B4 C5 C♯5 D5".words() {
    expect press(tab, up) == ["{keynote[..keynote.size - 1]} minor"] and first_note(tab) == keynote
  }

  expect tab.screen() == an_octave_up and tab.is_disabled("Octave up")
}

test "a major tune stays major, and takes six flats and not six sharps" {
  tab = open_tab("/")
  tab.type("Start from", twinkle)
  expect press(tab, up, times: 6)
    == ["D♭ major", "D major", "E♭ major", "E major", "F major", "G♭ major"]
  expect pitches_read(tab, "#line-concert") == "G♭4 G♭4 D♭5 D♭5 E♭5 E♭5 D♭5"
}

test "a note that the reader has raised goes with the rest" {
  tab = open_tab("/")
  tab.press_in("Your tune, note 1", "right")
  tab.click("E♯")
  expect press(tab, down) == ["C♯ minor"]
  expect pitches_read(tab, "#line-concert") == "C♯4 D♯♯4 E4 F♯4 G♯4 E4 G♯4 F♯♯4 D♯4 F♯♯4 F♯4 D4 F♯4"
}

test "the keynote stops at C3 and at B5" {
  tab = open_tab("/")
  tab.click("Octave down")
  expect press(tab, down, times: 2) == ["C♯ minor", "C minor"] and first_note(tab) == "C3"
  expect tab.is_disabled(down) and tab.is_enabled(up)

  for button in ["Octave up", "Octave up", "B minor"] { tab.click(button) }
  expect first_note(tab) == "B5" and tab.is_disabled(up) and tab.is_enabled(down)
}

test "a semitone down brings the tune into a baritone's range" {
  tab = open_tab("/")
  for choice in ["I play", "The part says"] { tab.type(choice, "Baritone Saxophone in E♭") }
  answer = css("#part-check .answer")
  expect tab.texts(answer) == ["It’s at the right pitch, but this tune goes out of your range."]

  tab.click(down)
  expect tab.texts(answer) == ["Yes. It sounds just as it should."]
  expect pitches_read(tab, "#part-in-hand") == "B♭5 C6 D♭6 E♭6 F6 D♭6 F6 E6 C6 E6 E♭6 C♭6 E♭6"
  expect keys_in(tab, "#part-check") == ["B♭ minor, 5 flats"]
  expect tab.texts(css("#part-check .remark")) == [
    "Spelled by interval, this is A♯ minor, with 7 sharps. It’s respelled here in B♭ minor, which sounds the same and has 5 flats.",
  ]
}

// A touch screen gets larger buttons.
test "the labels fit two equal buttons, which are on the sheet and just above the octave buttons" {
  set_time_limit(120s)
  (width, has_touch) = each((360, true), (360, false), (1280, true), (1280, false))
  tab = open_blank_tab()
  if has_touch { tab.add_touch_screen() }
  tab.visit("/")
  tab.resize(width, 800)
  expect not tab.overflows_horizontally(css("html, #score, #score .pair button"))
  expect (tab.bounding_box(down).width - tab.bounding_box(up).width).abs() < 1.0
  for (button, below) in [(down, "Octave down"), (up, "Octave up")] {
    (box, next) = (tab.bounding_box(button), tab.bounding_box(below))
    expect box.x == next.x and 0.0 < next.y - (box.y + box.height) < 16.0
  }
}

test "Semitone down stays still on a phone, as warnings and announcements come and go" {
  set_time_limit(120s)
  tab = open_tab("/")
  tab.resize(360, 800)
  tab.hover(down)
  before = tab.bounding_box(down).y
  var remarks = List<(Int, Int)>()
  for _ in 0..6 {
    tab.click(down)
    expect (tab.bounding_box(down).y - before).abs() <= 2.0
    expect not tab.overflows_horizontally(css("html"))
    remarks.push((warnings_in(tab, "#score").size, tab.count(css("#score .announcement"))))
  }

  // The flute runs out from B minor on. The saxophone is respelled in C♯ minor and in G♯ minor,
  // and the clarinet in G♯ minor.
  expect remarks == [(0, 1), (0, 0), (1, 0), (1, 0), (1, 0), (1, 2)]
}

test "there and back restores a key that the buttons would have called something else" {
  set_time_limit(120s)
  tab = open_tab("/")
  keys = if each(false, true) {
    tab.type("Start from", twinkle)
    ["F♯ major", "C♯ major", "C♭ major"]
  } else {
    ["D♯ minor", "A♯ minor", "A♭ minor"]
  }

  for key in keys {
    tab.click(key)
    before = tab.screen()
    for (there, back, times) in [(up, down, 1), (down, up, 2)] {
      _ = press(tab, there, times: times)
      expect press(tab, back, times: times).last() == key and tab.screen() == before
    }
  }
}

test "her name for a key outlasts changed notes and octaves, and no other key takes after it" {
  tab = open_tab("/")
  tab.click("A♯ minor")
  expect press(tab, down, times: 2) == ["A minor", "G♯ minor"]
  tab.press_in("Your tune, note 2", "up")
  tab.click("Octave down")
  expect press(tab, up, times: 2) == ["A minor", "A♯ minor"] and first_note(tab) == "A♯3"
  expect press(tab, up, times: 5).last() == "E♭ minor"
  expect press(tab, up, times: 7).last() == "A♯ minor" and first_note(tab) == "A♯4"
}

test "another key or a fresh start forgets her name for a key, and undoing that brings it back" {
  tab = open_tab("/")
  tab.click("D♯ minor")
  expect press(tab, down, times: 2) == ["D minor", "C♯ minor"]
  tab.click(each("D minor", "Start over"))
  expect press(tab, up) == ["E♭ minor"]

  for _ in 0..2 { tab.click(undo_in("#editor")) }
  expect press(tab, up, times: 2) == ["D minor", "D♯ minor"]
}

test "picking the key that she's already in is still no change, and no step to undo" {
  tab = open_tab("/")
  tab.click("D♯ minor")
  expect press(tab, up) == ["E minor"]
  tab.click("E minor")
  tab.click(undo_in("#editor"))
  expect chosen_key(tab) == "D♯ minor"
}
