import test_tabs { BrowserTab, css, open_tab }
import ../helpers/notes_from_layout { played }
import ../helpers/page { respelling_switch, warnings_in }
import ../helpers/signs_from_markup { read_staff }
import ../sound/listening { QuietSpeaker, last_heard }
import ../sound/synthesizer { Speaker }

with test_tabs, Speaker = QuietSpeaker {}

fn verdict(tab: BrowserTab) -> Text { tab.texts(css("#guess [role=status]")).join("") }

fn slide(tab: BrowserTab, way: Str, times: Int) {
  for _ in 0..times { tab.click("Slide {way} a semitone") }
}

test "sliding the wrong way doubles the error, which is heard against the piano" {
  tab = open_tab("/")
  expect verdict(tab) == "Your tune starts on D4. What must the clarinet read to sound that?"
  slide(tab, "down", 2)
  tab.click("Check by ear")
  expect verdict(tab)
    == "That’s 4 semitones too low. The clarinet reads C4 and sounds B♭3, but your tune starts on D4."
  expect last_heard(:piano)[..3] == [62, 64, 65]
    and last_heard(:wind(:clarinet))[..3] == [58, 60, 61]
  expect tab.count(css(".tick")) == 0
}

test "the right guess is the real part, and moving it again withdraws the verdict" {
  tab = open_tab("/")
  tab.point_at("Your guess", 300.0, 100.0)
  tab.pointer_down()
  tab.point_at("Your guess", 300.0, 86.0)
  tab.pointer_up()
  expect tab.count(css(".tick")) == 0
  tab.click("Check by ear")
  expect read_staff(tab, "#guess") == "#F5 | E4 F4 G4 A4 B4 G4 B4 #A4 F4 A4 nA4 nF4 A4"
  expect verdict(tab)
    == "That’s the part. The clarinet sounds a major second low, so it reads that much higher."
  expect last_heard(:wind(:clarinet)) == last_heard(:piano) and tab.count(css(".tick")) == 1

  tab.press_in("Your guess", "up")
  expect verdict(tab).starts_with("Your tune starts on") and tab.count(css(".tick")) == 0
}

test "the right letters in the wrong octave are wrong" {
  tab = open_tab("/")
  slide(tab, "down", 10)
  tab.click("Check by ear")
  expect verdict(tab).starts_with("That’s 12 semitones too low.")
  slide(tab, "down", 2)
  tab.press_in("Your guess", "down")
  expect tab.is_disabled("Slide down a semitone")
  expect tab.texts(css("#guess .distance")) == ["Down 12 semitones, in D minor"]
  expect warnings_in(tab, "#guess")
    == ["Too low for the clarinet: D3 (note 1), E♭3 (note 12). Its lowest written note is E3."]
}

test "the staff rings the notes of a guess that are past this player's limits, and no others" {
  tab = open_tab("/")
  tab.set_reduced_motion(true)
  slide(tab, "down", 12)
  expect played(tab, "#guess") == "(D3) E3 F3 G3 | A3 F3 A3- | G♯3 E3 G♯3- | G3 (E♭3) G3-"

  // A horn can go no higher than C6, though a clarinet could play all of these.
  tab.click("Octave up")
  tab.click(css("#guess [role=tab]", text: "Horn"))
  slide(tab, "up", 5)
  expect played(tab, "#guess") == "G5 A5 B♭5 C6 | (D6) B♭5 (D6)- | (C♯6) A5 (C♯6)- | C6 A♭5 C6-"
  expect warnings_in(tab, "#guess") == [
    "Too high for the horn: D6 (notes 5 and 7), C♯6 (notes 8 and 10). Its highest written note is C6.",
  ]
}

test "each player keeps her own guess, even when the tune changes" {
  tab = open_tab("/")
  tab.click("Show me")
  tab.click("Try the flute")
  tab.click("Check by ear")
  expect verdict(tab).contains("trick question")
  tab.click("Try the horn")
  slide(tab, "up", 7)
  tab.press_in("Your guess", "enter")
  tab.click("Try the saxophone")
  tab.click("Show me")
  tab.type("Start from", "Frère Jacques")
  expect tab.texts(css("#guess .distance")) == ["Up 9 semitones, in D major"]
  expect verdict(tab).ends_with("You’ve written all four.") and tab.count(css(".tick")) == 4
}

test "a guess that lands in an awkward key is respelled whatever the switch says, and says so" {
  tab = open_tab("/")
  tab.set_reduced_motion(true)
  if each(false, true) { tab.click(respelling_switch) }
  slide(tab, "down", 6)
  expect tab.texts(css("#guess .distance")) == ["Down 6 semitones, in G♯ minor"]
  expect played(tab, "#guess").starts_with("G♯3 ")
  expect tab.texts(css("#guess .announcement")) == [
    "Spelled by interval, this is A♭ minor, with 7 flats. It’s respelled here in G♯ minor, which sounds the same and has 5 sharps.",
  ]
}

test "Escape in the middle of a drag brings back the guess and its verdict" {
  tab = open_tab("/")
  tab.click("Show me")
  tab.point_at("Your guess", 300.0, 100.0)
  tab.pointer_down()
  tab.point_at("Your guess", 300.0, 40.0)
  tab.press("escape")
  tab.point_at("Your guess", 300.0, 20.0)
  tab.pointer_up()
  expect verdict(tab).starts_with("That’s the part.")
}

test "the pale copy stays at concert pitch" {
  tab = open_tab("/")
  slide(tab, "up", 5)

  // The tune starts on D4, which hangs just below the bottom line.
  expect (tab.attribute(css(".targets > g:first-child"), "transform") else "").ends_with(" 45)")
}
