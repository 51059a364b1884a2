// Finds and reads the things on the page that several files of tests ask about.
import test_tabs { BrowserTab, css }

pub const respelling_switch = "Respell a part if it has a simpler key"

pub fn undo_in(figure: Str) -> Text { css("{figure} button", text: "Undo") }

pub fn redo_in(figure: Str) -> Text { css("{figure} button", text: "Redo") }

// A note's handle in the second chapter. The numbers start from 1, as they do on the page.
pub fn tune_note(number: Int) -> Text { "Your tune, note {number}" }

// A note's handle in the score, where `line` is "concert" or a player's name.
pub fn score_note(line: Str, number: Int) -> Text {
  css("#line-{line} .handle:nth-of-type({number})")
}

// The pitch that a note's handle announces, such as "G♯4".
pub fn pitch_of(tab: BrowserTab, handle: Str) -> Text {
  tab.attribute(handle, "aria-valuetext") else panic("{handle} isn't a note's handle")
}

// The names below a staff's notes, such as "D E F♯".
pub fn names_in(tab: BrowserTab, within: Str) -> Text { tab.texts(css("{within} .name")).join(" ") }

// The key in each staff's heading, such as "D minor, 1 flat".
pub fn keys_in(tab: BrowserTab, within: Str) -> List<Text> { tab.texts(css("{within} .key-name")) }

pub fn warnings_in(tab: BrowserTab, within: Str) -> List<Text> {
  tab.texts(css("{within} .range-warning"))
}
