import test_tabs { BrowserTab, css, open_tab }
import ../sound/listening { QuietSpeaker }
import ../sound/synthesizer { Speaker }

with test_tabs, Speaker = QuietSpeaker {}

const yes = "Yes. It sounds just as it should."
const out_of_range = "It’s at the right pitch, but this tune goes out of your range."
const an_octave_low = "Nearly. It’s in the right key, but sounds an octave too low."
const in_b_flat = "Clarinet in B♭, Trumpet in B♭ and Soprano Saxophone in B♭"
const baritone = "Baritone Saxophone in E♭"

fn open_with(player: Str, owner: Str) -> BrowserTab {
  tab = open_tab("/")
  tab.type("I play", player)
  tab.type("The part says", owner)
  tab
}

fn answer_in(tab: BrowserTab) -> Text { tab.texts(css("#part-check [role=status]")).join("") }

// What to look for, and whom the part suits.
fn lists(tab: BrowserTab) -> List<Text> { tab.texts(css("#part-check dd")) }

fn choices(tab: BrowserTab) -> List<Text> { [tab.value("I play"), tab.value("The part says")] }

test "both choices offer the twelve instruments in the table's order" {
  tab = open_tab("/")
  in_table = tab.texts(css("#buying-guide .player"))
  for i, name in in_table + in_table {
    expect tab.count(
      css(".choice:nth-child({i / 12 + 1}) option:nth-child({i % 12 + 1})", text: name)
    ) == 1
  }

  expect tab.count(css("#part-check option")) == 24
}

test "at first a B♭ clarinet has an A clarinet's part" {
  tab = open_tab("/")
  expect choices(tab) == ["clarinet", "a_clarinet"]
  expect answer_in(tab) == "No. It sounds 1 semitone too high."
  expect tab.texts(css("#part-check dt")) == ["Look for", "This part suits"]
  expect lists(tab) == [in_b_flat, "Clarinet in A"]
  expect tab.is_visible("In a band set, another instrument’s part may carry a different line.")
}

test "a trumpet can use a clarinet's part until the tune goes too low" {
  tab = open_with("Trumpet in B♭", "Clarinet in B♭")
  expect answer_in(tab) == yes and lists(tab) == [in_b_flat, in_b_flat]

  tab.click("Octave down")
  expect answer_in(tab) == out_of_range and lists(tab) == [in_b_flat, "Clarinet in B♭"]

  tab.press("ctrl+z")
  expect choices(tab) == ["trumpet", "clarinet"] and answer_in(tab) == yes
}

test "a tenor saxophone is an octave low from a clarinet's part, and a fourth low from an alto's" {
  tab = open_with("Tenor Saxophone in B♭", "Clarinet in B♭")
  expect answer_in(tab) == an_octave_low and lists(tab) == ["Tenor Saxophone in B♭", in_b_flat]

  tab.type("The part says", "Alto Saxophone in E♭")
  expect answer_in(tab) == "No. It sounds 5 semitones too low."
}

test "a baritone's own part is too high for it, and an E♭ clarinet's sounds two octaves low" {
  tab = open_with(baritone, baritone)
  expect answer_in(tab) == out_of_range and lists(tab) == [baritone, "nobody here, for this tune"]

  tab.type("The part says", "Clarinet in E♭")
  expect answer_in(tab) == "Nearly. It’s in the right key, but sounds two octaves too low."
}

test "a flute is an octave low from a piccolo's part, and a piccolo far too high from a baritone's" {
  tab = open_with("Flute", "Piccolo")
  expect answer_in(tab) == an_octave_low and lists(tab)[0] == "Flute and Oboe"

  tab.type("I play", "Piccolo")
  tab.type("The part says", baritone)
  expect answer_in(tab) == "No. It sounds 33 semitones too high."
}

test "the choices outlast any change to the tune, and Ctrl+Z undoes only the tune" {
  tab = open_with("Oboe", "Flute")
  tab.type("Start from", "Für Elise")
  tab.press_in("Your tune, note 1", "up")
  tab.click("Start over")
  tab.click("Octave up")
  tab.click("B minor")
  expect choices(tab) == ["oboe", "flute"] and answer_in(tab) == out_of_range

  tab.type("The part says", "Oboe")
  for _ in 0..6 { tab.press_in("The part says", "ctrl+z") }
  expect tab.is_disabled("Undo") and choices(tab) == ["oboe", "oboe"] and answer_in(tab) == yes
}
