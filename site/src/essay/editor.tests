import test_tabs { BrowserTab, css, open_tab, wait }
import ../helpers/notes_from_layout { played }
import ../helpers/page { names_in, redo_in, undo_in }
import ../helpers/signs_from_markup { read_staff }
import ../sound/listening { QuietSpeaker, last_heard }
import ../sound/synthesizer { Speaker }

with test_tabs, Speaker = QuietSpeaker {}

const mountain_king = "D E F G A F A G♯ E G♯ G E♭ G"

fn names(tab: BrowserTab) -> Text { names_in(tab, "#editor") }

// Where the pointer has to be, on the editor's sheet, to put a note this many steps higher.
fn above(tab: BrowserTab, position: Int, steps: Int) -> (F64, F64) {
  sheet = tab.bounding_box(css("#editor"))
  handle = tab.bounding_box(css("#tune-{position}"))
  step = tab.bounding_box(css("#editor .staff")).width / 640.0 * 5.0
  (
    handle.x - sheet.x + handle.width / 2.0,
    handle.y - sheet.y + handle.height / 2.0 - F64(steps) * step,
  )
}

// Picks a note up and carries it to each height in turn, without letting go.
fn carry(tab: BrowserTab, position: Int, heights: [Int]) {
  points = heights.map(steps => above(tab, position, steps))
  tab.hover(css("#tune-{position}"))
  tab.pointer_down()
  for (x, y) in points { tab.point_at(css("#editor"), x, y) }
}

test "a dragged note follows the pointer and is heard, and the whole drag is one step to undo" {
  tab = open_tab("/")
  carry(tab, 0, [2, 5])
  tab.pointer_up()
  expect read_staff(tab, "#editor") == "bB4 | B4 E4 F4 G4 A4 F4 A4 #G4 E4 G4 nG4 bE4 G4"
  expect last_heard(:piano) == [70]
  tab.click(undo_in("#editor"))
  expect names(tab) == mountain_king and tab.is_disabled(undo_in("#editor"))
  tab.click(redo_in("#editor"))
  expect names(tab) == "B♭ E F G A F A G♯ E G♯ G E♭ G"
}

test "a note that's dragged away and back keeps its accidental, and leaves nothing to undo" {
  tab = open_tab("/")
  carry(tab, 7, [3, 0])
  tab.pointer_up()
  expect names(tab) == mountain_king and tab.is_disabled(undo_in("#editor"))
}

test "Escape or Undo in the middle of a drag puts the note back for good" {
  tab = open_tab("/")
  carry(tab, 7, [3])
  expect names(tab) == "D E F G A F A C E G♯ G E♭ G"
  tab.press(each("escape", "ctrl+z"))
  tab.point_at(css("#editor"), 300.0, 20.0)
  tab.pointer_up()
  expect names(tab) == mountain_king and tab.is_disabled(undo_in("#editor"))
}

test "a touch that the browser takes over puts the note back" {
  tab = open_tab("/")
  (x, y) = above(tab, 2, 0)
  tab.finger_down(css("#editor"), x, y)
  tab.finger_move(css("#editor"), x, y - 40.0)
  expect names(tab) != mountain_king
  tab.cancel_touch()
  expect names(tab) == mountain_king and tab.is_disabled(undo_in("#editor"))
}

test "a note that's held while a phone is turned reaches the other chapters, and can be undone" {
  tab = open_tab("/")
  tab.resize(390, 800)
  tab.finger_down(css("#tune-9"), 10.0, 20.0)
  tab.finger_move(css("#tune-9"), 10.0, 5.0)
  tab.resize(800, 390)
  tab.finger_up()
  expect names(tab) == "D E F G A F A G♯ E C G E♭ G"
  expect names_in(tab, "#guess") == names(tab)
  tab.click(undo_in("#editor"))
  expect names(tab) == mountain_king
}

type Interruption = turn_phone | new_song | new_key | arrow_key | escape | undo

test "whatever interrupts a drag, the chapters agree afterward, and it can all be undone" {
  set_time_limit(120s)
  is_in_score = each(false, true)
  handle = css(if is_in_score { "#part-horn-9" } else { "#tune-9" })
  (width, height) = each((390, 800), (800, 390))
  tab = open_tab("/")
  tab.resize(width, height)

  // In the score, a finger drags only the selected note.
  if is_in_score { tab.tap(handle) }
  tab.finger_down(handle, 8.0, 20.0)
  tab.finger_move(handle, 8.0, 0.0)
  expect names(tab) != mountain_king

  match each(Interruption.all) {
    :turn_phone => tab.resize(height, width)
    :new_song => tab.type("Start from", "Für Elise")
    :new_key => tab.press_in("G minor", "enter")
    :arrow_key => tab.press_in(handle, "left")
    :escape => tab.press_in(handle, "escape")
    :undo => tab.press("ctrl+z")
  }

  tab.finger_up()
  for staff in ["#guess", "#line-concert"] { expect names_in(tab, staff) == names(tab) }

  while tab.is_enabled(undo_in("#editor")) { tab.click(undo_in("#editor")) }
  expect names(tab) == mountain_king
}

test "a second finger takes over, and each finger's change is its own step" {
  tab = open_tab("/")
  (first, second) = (above(tab, 0, 0), above(tab, 4, 0))
  (first_to, second_to) = (above(tab, 0, 4), above(tab, 4, 3))
  tab.finger_down(css("#editor"), first.0, first.1)
  tab.finger_move(css("#editor"), first_to.0, first_to.1)
  tab.finger_down(css("#editor"), second.0, second.1, finger: 2)
  tab.finger_up()
  tab.finger_move(css("#editor"), second_to.0, second_to.1, finger: 2)
  tab.finger_up(finger: 2)
  expect names(tab) == "A E F G D F A G♯ E G♯ G E♭ G"
  tab.click(undo_in("#editor"))
  expect names(tab) == "A E F G A F A G♯ E G♯ G E♭ G"
}

test "the keys and the buttons reshape the selected note" {
  tab = open_tab("/")
  tab.press_in("Your tune, note 1", "left")
  tab.press("right")
  expect tab.is_focused("Your tune, note 2")
  tab.press("up")
  tab.click("Move the note up")
  expect tab.texts(css("#editor .segmented button")) == ["G♭", "G", "G♯"]
  tab.click("G♯")
  expect last_heard(:piano) == [68]

  // The G later in that bar now needs a natural.
  expect read_staff(tab, "#editor") == "bB4 | D4 #G4 F4 nG4 A4 F4 A4 #G4 E4 G4 nG4 bE4 G4"
  tab.click("Start over")
  expect names(tab) == mountain_king and tab.is_disabled("Start over")
}

test "seven clicks in one place move a note down an octave" {
  tab = open_tab("/")
  tab.hover("Move the note down")
  for _ in 0..7 {
    tab.pointer_down()
    tab.pointer_up()
  }

  expect read_staff(tab, "#editor").starts_with("bB4 | D3 E4")
}

test "a shorter song can be chosen while the last note is selected, and that can be undone" {
  tab = open_tab("/")
  tab.press_in("Your tune, note 13", "up")
  tab.type("Start from", "Für Elise")
  expect names(tab) == "E D♯ E D♯ E B D C A" and tab.is_visible("Note 1")
  tab.click(undo_in("#editor"))
  expect names(tab) == "D E F G A F A G♯ E G♯ G E♭ A" and tab.value("Start from") == "mountain_king"
}

test "a change stops the tune that's playing" {
  tab = open_tab("/")
  tab.click("Hear your tune")
  expect last_heard(:piano) == [62, 64, 65, 67, 69, 65, 69, 68, 64, 68, 67, 63, 67]
  wait(500ms)
  expect tab.texts(css("#editor .sounding .name")) == ["E"]
  tab.type("Start from", "Für Elise")
  expect tab.count(css(".sounding")) == 0
}

test "a phone gets two lines, and the arrow keys cross from one to the next" {
  tab = open_tab("/")
  tab.resize(390, 800)
  expect tab.count(css("#editor .staff")) == 2 and names(tab) == mountain_king
  tab.press_in("Your tune, note 7", "right")
  tab.press("down")
  expect names(tab) == "D E F G A F A F E G♯ G E♭ G"
  tab.click("Hear your tune")
  wait(3300ms)
  expect tab.texts(css("#editor .sounding .name")) == ["F"]
  tab.type("Start from", "Twinkle, Twinkle, Little Star")
  expect tab.count(css("#editor .staff")) == 1
}

test "on a phone both lines have a clef and a key signature, and only the first has a time signature" {
  (first, second) = ("#editor .handled:has(+ .handled)", "#editor .handled + .handled")
  tab = open_tab("/")
  tab.set_reduced_motion(true)
  tab.resize(390, 800)
  expect tab.texts(css("{first} .meter text")) == ["4", "4"]
  expect tab.count(css("{second} .meter")) == 0
  expect tab.count(css(".staff:has(.note):not(:has(.meter))")) == 1
  for line in [first, second] { expect read_staff(tab, line).starts_with("bB4 |") }

  // A sight reader also looks for the clef.
  expect played(tab, first) == "D4 E4 F4 G4 | A4 F4 A4-"
  expect played(tab, second) == "G♯4 E4 G♯4- | G4 E♭4 G4-"
}

test "the staff shows the rhythm, and the ledger lines that a note needs" {
  tab = open_tab("/")
  tab.type("Start from", "Beautiful Dreamer")
  expect tab.texts(css("#editor .meter text")) == ["3", "4"]
  expect tab.count(css("#editor .bar")) == 4
  expect tab.texts(css("#editor .note:has(.hollow) .name")) == ["B♭", "C"]
  expect tab.texts(css("#editor .note:has(.dot) .name")) == ["C"]
  expect tab.count(css("#editor .ledger")) == 0
  for _ in 0..5 { tab.click("Move the note up") }
  expect read_staff(tab, "#editor").starts_with("bB4 bE5 bA4 | C6 D5")
  expect tab.count(css("#editor .ledger")) == 2
}
