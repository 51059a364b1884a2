// The second chapter and the score each have an Undo and a Redo, and they share one history.
import test_tabs { BrowserTab, css, open_tab }
import ./helpers/page { keys_in, pitch_of, redo_in, respelling_switch, tune_note, undo_in }
import ./music/instrument { quartet }
import ./sound/listening { QuietSpeaker }
import ./sound/synthesizer { Speaker }

with test_tabs, Speaker = QuietSpeaker {}

fn expect_enabled(tab: BrowserTab, can_undo: Bool, can_redo: Bool) {
  for figure in ["#editor", "#score"] {
    expect (tab.is_enabled(undo_in(figure)), tab.is_enabled(redo_in(figure)))
      == (can_undo, can_redo)
  }
}

test "the score's Undo takes back an octave and its warning, and stays still" {
  undo = undo_in("#score")
  tab = open_tab("/")
  tab.resize(each(390, 1280), 800)
  expect_enabled(tab, false, false)
  tab.click("Octave down")
  expect tab.count(css("#line-flute .range-warning")) == 1

  tab.hover(undo)
  before = tab.bounding_box(undo).y
  tab.click(undo)
  expect pitch_of(tab, tune_note(1)) == "D4" and tab.count(css(".range-warning")) == 0
  expect (tab.bounding_box(undo).y - before).abs() <= 2.0
  expect_enabled(tab, false, true)
}

test "either chapter's buttons undo and redo what was done in the other" {
  tab = open_tab("/")
  tab.click("Move the note up")
  tab.click("Octave up")
  expect_enabled(tab, true, false)
  for (button, note, can_undo, can_redo) in [
    (undo_in("#editor"), "E4", true, true),
    (undo_in("#score"), "D4", false, true),
    (redo_in("#editor"), "E4", true, true),
    (redo_in("#score"), "E5", true, false),
  ] {
    tab.click(button)
    expect pitch_of(tab, tune_note(1)) == note
    expect_enabled(tab, can_undo, can_redo)
  }
}

test "Undo takes back only the tune, and a new change leaves nothing to redo" {
  tab = open_tab("/")
  for button in [
    "G♯ minor",
    respelling_switch,
    "Transposed back",
    "“Somebody dropped the folders.”",
  ] {
    tab.click(button)
  }

  tab.click(undo_in(each("#editor", "#score")))
  expect keys_in(tab, "#score") == List.filled(5, "D minor, 1 flat")
  expect not tab.is_checked(respelling_switch)
  expect tab.attribute("Transposed back", "aria-pressed") == "true"
  expect quartet.map(player => tab.value("The part on the {player.name}’s stand"))
    == ["clarinet", "flute", "saxophone", "horn"]
  expect_enabled(tab, false, true)

  tab.click("Semitone up")
  expect_enabled(tab, true, false)
}
