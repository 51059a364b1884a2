import test_tabs { BrowserTab, open_tab }
import ../helpers/notes_from_layout { played }
import ../helpers/page { respelling_switch, tune_note }
import ../helpers/signs_from_markup { read_staff }
import ../sound/listening { QuietSpeaker }
import ../sound/synthesizer { Speaker }

with test_tabs, Speaker = QuietSpeaker {}

// Opens the page once on a desktop, and once on a phone.
fn open_page() -> BrowserTab {
  tab = open_tab("/")
  tab.set_reduced_motion(true)
  tab.resize(each(1280, 390), 800)
  tab
}

test "a player reads each song as it's meant, with its bar lines in the right places" {
  tab = open_page()
  expect played(tab, "#line-concert") == "D4 E4 F4 G4 | A4 F4 A4- | G♯4 E4 G♯4- | G4 E♭4 G4-"
  for (title, notes) in [
    ("Für Elise", "E5 D♯5 | E5 D♯5 E5 | B4 D5 C5 | A4--"),
    ("Beautiful Dreamer", "E♭5 D5 E♭5 | B♭4- G4 | F4 E4 F4 | C5--"),
    ("Frère Jacques", "F4 G4 A4 F4 | F4 G4 A4 F4 | A4 B♭4 C5-"),
    ("Twinkle, Twinkle, Little Star", "C4 C4 G4 G4 | A4 A4 G4-"),
  ] {
    tab.type("Start from", title)
    expect played(tab, "#line-concert") == notes
  }
}

test "a player counts the ledger lines, far below the staff and far above it" {
  tab = open_page()
  tab.click("Octave down")
  expect played(tab, "#line-clarinet") == "E3 F♯3 G3 A3 | B3 G3 B3- | A♯3 F♯3 A♯3- | A3 F3 A3-"
  for _ in 0..2 { tab.click("Octave up") }
  expect played(tab, "#line-saxophone")
    == "B5 C♯6 D6 E6 | (F♯6) D6 (F♯6)- | E♯6 C♯6 E♯6- | E6 C6 E6-"
}

test "a player reads double flats, and double sharps even in a signature" {
  tab = open_page()
  tab.click("A♭ minor")
  expect played(tab, "#line-concert")
    == "A♭4 B♭4 C♭5 D♭5 | E♭5 C♭5 E♭5- | D5 B♭4 D5- | D♭5 B♭♭4 D♭5-"
  tab.click("Octave down")
  tab.click("A♯ minor")
  tab.click(respelling_switch)
  expect played(tab, "#line-saxophone")
    == "F♯♯4 G♯♯4 A♯4 B♯4 | C♯♯5 A♯4 C♯♯5- | B♯♯4 G♯♯4 B♯♯4- | B♯4 G♯4 B♯4-"
}

test "a player reads a triple sharp" {
  tab = open_page()
  tab.click("A♯ minor")
  tab.click(respelling_switch)
  tab.press_in("Your tune, note 2", "enter")
  tab.click("B♯♯")
  expect played(tab, "#line-saxophone").starts_with("F♯♯5 G♯♯♯5 A♯5 B♯5 |")
}

test "a double flat at the start of a bar stays on its own side of the bar line" {
  tab = open_page()
  tab.click("A♭ minor")
  tab.press_in("Your tune, note 5", "enter")
  tab.click("E♭♭")
  expect played(tab, "#line-concert").starts_with("A♭4 B♭4 C♭5 D♭5 | E♭♭5 C♭5 E♭5- |")
}

test "a player reads each of the opening's staves" {
  tab = open_page()
  tab.click("Hear all four at once")
  expect played(tab, ".melody-card") == "C4 C4 G4 G4 | A4 A4 G4-"
  expect played(tab, "#opening button.voice-clarinet") == "D4 D4 A4 A4 | B4 B4 A4-"
  expect played(tab, "#opening button.voice-horn") == "G4 G4 D5 D5 | E5 E5 D5-"
  expect played(tab, "#opening button.voice-saxophone") == "A4 A4 E5 E5 | F♯5 F♯5 E5-"
}

fn move_up(tab: BrowserTab, number: Int, steps: Int) {
  for _ in 0..steps { tab.press_in(tune_note(number), "up") }
}

test "a sharp is canceled in another octave, and then printed again" {
  tab = open_tab("/")
  move_up(tab, 9, 9)
  for staff in ["#editor", "#line-concert", "#line-flute"] {
    expect read_staff(tab, staff) == "bB4 | D4 E4 F4 G4 A4 F4 A4 #G4 nG5 #G4 nG4 bE4 G4"
  }

  expect read_staff(tab, "#line-clarinet") == "#F5 | E4 F4 G4 A4 B4 G4 B4 #A4 nA5 #A4 nA4 nF4 A4"
  expect read_staff(tab, "#line-horn") == "| A4 B4 C5 D5 E5 C5 E5 #D5 nD6 #D5 nD5 bB4 D5"
  expect read_staff(tab, "#line-saxophone")
    == "#F5 #C5 | B4 C5 D5 E5 F5 D5 F5 #E5 nE6 #E5 nE5 nC5 E5"
}

test "another octave may need the signature's own sharp, but needs nothing if it agrees" {
  tab = open_tab("/")
  move_up(tab, 13, 5)
  move_up(tab, 2, 6)
  for staff in ["#editor", "#line-concert", "#line-flute"] {
    expect read_staff(tab, staff) == "bB4 | D4 D5 F4 G4 A4 F4 A4 #G4 E4 G4 nG4 bE4 nE5"
  }

  expect read_staff(tab, "#line-clarinet") == "#F5 | E4 E5 G4 A4 B4 G4 B4 #A4 F4 A4 nA4 nF4 #F5"
  expect read_staff(tab, "#line-horn") == "| A4 A5 C5 D5 E5 C5 E5 #D5 B4 D5 nD5 bB4 nB5"
  expect read_staff(tab, "#line-saxophone")
    == "#F5 #C5 | B4 B5 D5 E5 F5 D5 F5 #E5 C5 E5 nE5 nC5 #C6"
}

test "players of both habits read a bar that has one letter in two octaves" {
  tab = open_page()
  move_up(tab, 9, 9)
  expect played(tab, "#line-saxophone") == "B4 C♯5 D5 E5 | F♯5 D5 F♯5- | E♯5 E6 E♯5- | E5 C5 E5-"
}
