import test_tabs { BrowserTab, css, open_tab, wait }
import ../helpers/notes_from_layout { played }
import ../helpers/page { keys_in, respelling_switch, undo_in }
import ../helpers/signs_from_markup { read_staff }
import ../sound/listening { QuietSpeaker, last_heard }
import ../sound/synthesizer { Speaker }

with test_tabs, Speaker = QuietSpeaker {}

const yes = "Yes. It sounds just as it should."
const out_of_range = "It’s at the right pitch, but this tune goes out of your range."
const an_octave_low = "Nearly. It’s in the right key, but sounds an octave too low."
const in_b_flat = "Clarinet in B♭, Trumpet in B♭ and Soprano Saxophone in B♭"
const baritone = "Baritone Saxophone in E♭"

const in_hand = "#part-in-hand"
const needed = "#part-needed"

const hear_in_hand = "Hear the part in your hand"
const hear_needed = "Hear the part you need"
const tune: List<Int> = [62, 64, 65, 67, 69, 65, 69, 68, 64, 68, 67, 63, 67]

fn open_with(player: Str, owner: Str) -> BrowserTab {
  tab = open_tab("/")
  tab.type("I play", player)
  tab.type("The part says", owner)
  tab
}

fn answer_in(tab: BrowserTab) -> Text { tab.texts(css("#part-check [role=status]")).join("") }

// What to look for, and whom the part suits.
fn lists(tab: BrowserTab) -> List<Text> { tab.texts(css("#part-check dd")) }

fn choices(tab: BrowserTab) -> List<Text> { [tab.value("I play"), tab.value("The part says")] }

fn remarks(tab: BrowserTab, within: Str = "#part-check") -> List<Text> {
  tab.texts(css("{within} .remark"))
}

test "both choices offer the twelve instruments in the table's order" {
  tab = open_tab("/")
  in_table = tab.texts(css("#buying-guide .player"))
  for i, name in in_table + in_table {
    expect tab.count(
      css(".choice:nth-child({i / 12 + 1}) option:nth-child({i % 12 + 1})", text: name)
    ) == 1
  }

  expect tab.count(css("#part-check option")) == 24
}

test "at first a B♭ clarinet has an A clarinet's part" {
  tab = open_tab("/")
  expect choices(tab) == ["clarinet", "a_clarinet"]
  expect answer_in(tab) == "No. It sounds 1 semitone too high."
  expect tab.texts(css("#part-check dt")) == ["Look for", "This part suits"]
  expect lists(tab) == [in_b_flat, "Clarinet in A"]
  expect tab.is_visible("In a band set, another instrument’s part may carry a different line.")

  expect tab.texts(css("#part-check .heading b")) == ["The part in your hand", "The part you need"]
  expect keys_in(tab, "#part-check") == ["F minor, 4 flats", "E minor, 1 sharp"]
    and remarks(tab).is_empty()
  expect played(tab, in_hand) == "F4 G4 A♭4 B♭4 | C5 A♭4 C5- | B4 G4 B4- | B♭4 G♭4 B♭4-"
  expect played(tab, needed) == "E4 F♯4 G4 A4 | B4 G4 B4- | A♯4 F♯4 A♯4- | A4 F4 A4-"
}

test "a trumpet can use a clarinet's part until the tune goes too low" {
  tab = open_with("Trumpet in B♭", "Clarinet in B♭")
  expect answer_in(tab) == yes and lists(tab) == [in_b_flat, in_b_flat]
  expect keys_in(tab, "#part-check") == ["E minor, 1 sharp"] and remarks(tab).is_empty()

  tab.click("Octave down")
  expect answer_in(tab) == out_of_range and lists(tab) == [in_b_flat, "Clarinet in B♭"]
  expect played(tab, "#part-check") == "(E3) F♯3 G3 A3 | B3 G3 B3- | A♯3 F♯3 A♯3- | A3 (F3) A3-"
  expect remarks(tab)
    == ["Too low for the Trumpet in B♭: E3 (note 1), F3 (note 12). Its lowest written note is F♯3."]

  tab.press("ctrl+z")
  expect choices(tab) == ["trumpet", "clarinet"]
    and answer_in(tab) == yes
    and remarks(tab).is_empty()
}

test "a tenor saxophone is an octave low from a clarinet's part, and a fourth low from an alto's" {
  tab = open_with("Tenor Saxophone in B♭", "Clarinet in B♭")
  expect answer_in(tab) == an_octave_low and lists(tab) == ["Tenor Saxophone in B♭", in_b_flat]
  expect keys_in(tab, "#part-check") == ["E minor, 1 sharp", "E minor, 1 sharp"]
    and remarks(tab).is_empty()
  expect played(tab, in_hand).starts_with("E4 ") and played(tab, needed).starts_with("E5 ")

  tab.type("The part says", "Alto Saxophone in E♭")
  expect answer_in(tab) == "No. It sounds 5 semitones too low." and remarks(tab).is_empty()
}

test "a baritone's own part is too high for it, and an E♭ clarinet's sounds two octaves low" {
  too_high = "Too high for the Baritone Saxophone in E♭: F♯6 (notes 5 and 7). Its highest written note is F6."
  tab = open_with(baritone, baritone)
  expect answer_in(tab) == out_of_range and lists(tab) == [baritone, "nobody here, for this tune"]
  expect keys_in(tab, "#part-check") == ["B minor, 2 sharps"] and remarks(tab) == [too_high]
  expect played(tab, in_hand) == "B5 C♯6 D6 E6 | (F♯6) D6 (F♯6)- | E♯6 C♯6 E♯6- | E6 C6 E6-"

  tab.type("The part says", "Clarinet in E♭")
  expect answer_in(tab) == "Nearly. It’s in the right key, but sounds two octaves too low."
  expect played(tab, in_hand) == "B3 C♯4 D4 E4 | F♯4 D4 F♯4- | E♯4 C♯4 E♯4- | E4 C4 E4-"
  expect remarks(tab, within: in_hand).is_empty() and remarks(tab, within: needed) == [too_high]
}

test "a flute is an octave low from a piccolo's part, and a piccolo far too high from a baritone's" {
  tab = open_with("Flute", "Piccolo")
  expect answer_in(tab) == an_octave_low and lists(tab)[0] == "Flute and Oboe"
  expect played(tab, in_hand)
    == "(D3) (E3) (F3) (G3) | (A3) (F3) (A3)- | (G♯3) (E3) (G♯3)- | (G3) (E♭3) (G3)-"
  expect tab.has_text(css("{in_hand} .range-warning"), "Too low for the Flute: D3 (note 1), ")
  expect played(tab, needed).starts_with("D4 ") and remarks(tab, within: needed).is_empty()

  tab.type("I play", "Piccolo")
  tab.type("The part says", baritone)
  expect answer_in(tab) == "No. It sounds 33 semitones too high."
}

test "an A clarinet's part of eight flats follows the respelling switch, and is announced" {
  strict = "Spelled by interval, this is D♭ minor, with 8 flats."
  simpler = "C♯ minor, which sounds the same and has 4 sharps."
  tab = open_with("Clarinet in A", "Clarinet in A")
  tab.click("B♭ minor")
  expect answer_in(tab) == yes and keys_in(tab, "#part-check") == ["C♯ minor, 4 sharps"]
  expect played(tab, in_hand) == "C♯5 D♯5 E5 F♯5 | G♯5 E5 G♯5- | F♯♯5 D♯5 F♯♯5- | F♯5 D5 F♯5-"
  expect remarks(tab) == ["{strict} It’s respelled here in {simpler}"]
  tab.click(hear_in_hand)
  expect last_heard(:wind(:a_clarinet)) == tune.map(height => height + 8)
  tab.click(hear_in_hand)

  tab.click(respelling_switch)
  expect answer_in(tab) == yes and keys_in(tab, "#part-check") == ["D♭ minor, 8 flats"]
  expect read_staff(tab, in_hand).starts_with("bbB4 bE5 bA4 bD5 bG4 bC5 bF4 |")
  expect played(tab, in_hand) == "D♭5 E♭5 F♭5 G♭5 | A♭5 F♭5 A♭5- | G5 E♭5 G5- | G♭5 E♭♭5 G♭5-"
  expect remarks(tab) == ["{strict} It would be simpler in {simpler}"]
  tab.click(hear_in_hand)
  expect Speaker.play.calls.size == 2
    and last_heard(:wind(:a_clarinet)) == tune.map(height => height + 8)
}

test "the notes can't be dragged, and Transposed back leaves them alone" {
  set_time_limit(120s)
  tab = open_with("Flute", "Piccolo")
  before = (played(tab, in_hand), played(tab, needed), remarks(tab))
  tab.drag(css("{in_hand} .note:first-child .glide > path:not(.stem)"), css("{needed} .staff"))
  expect tab.is_disabled(undo_in("#editor")) and tab.count(css("#part-check .handle")) == 0

  tab.click("Transposed back")
  expect (played(tab, in_hand), played(tab, needed), remarks(tab)) == before
}

test "the choices outlast any change to the tune, and Ctrl+Z undoes only the tune" {
  tab = open_with("Oboe", "Flute")
  tab.type("Start from", "Für Elise")
  tab.press_in("Your tune, note 1", "up")
  tab.click("Start over")
  tab.click("Octave up")
  tab.click("B minor")
  expect choices(tab) == ["oboe", "flute"] and answer_in(tab) == out_of_range

  tab.type("The part says", "Oboe")
  for _ in 0..6 { tab.press_in("The part says", "ctrl+z") }
  expect tab.is_disabled(undo_in("#editor"))
    and choices(tab) == ["oboe", "oboe"]
    and answer_in(tab) == yes
}

test "each button plays its staff on her instrument against the piano, and lights its notes" {
  tab = open_tab("/")
  tab.click(hear_in_hand)
  expect last_heard(:wind(:clarinet)) == tune.map(height => height + 1)
    and last_heard(:piano) == tune
  wait(1s)
  expect tab.texts(css(".sounding .name")) == ["A♭"] and tab.count(css("{in_hand} .sounding")) == 1

  tab.click(hear_needed)
  expect last_heard(:wind(:clarinet)) == tune and last_heard(:piano) == tune
  expect tab.texts(css(".sounding .name")) == ["E"] and tab.count(css("{needed} .sounding")) == 1
}

test "changing either choice stops either staff's sound" {
  (button, first) = each((hear_in_hand, 50), (hear_needed, 62))
  tab = open_with("Tenor Saxophone in B♭", "Clarinet in B♭")
  tab.click(button)
  expect last_heard(:wind(:tenor_sax))[0] == first and last_heard(:piano)[0] == 62
  wait(1s)
  silences = Speaker.silence.calls.size

  tab.type(each("The part says", "I play"), "Alto Saxophone in E♭")
  expect Speaker.silence.calls.size == silences + 1 and Speaker.play.calls.size == 1
  wait(1s)
  expect tab.count(css(".sounding, #part-check [aria-pressed=true]")) == 0
}

test "a new choice leaves another chapter's sound alone" {
  tab = open_tab("/")
  tab.click("Hear Flute")
  tab.type("I play", "Oboe")
  expect tab.count(css("#line-flute .sounding")) == 1
}
