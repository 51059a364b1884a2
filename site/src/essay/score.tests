import test_tabs { BrowserTab, css, open_tab, wait }
import ../helpers/notes_from_layout { played }
import ../helpers/page {
  keys_in, names_in, pitch_of, respelling_switch, tune_note, undo_in, warnings_in,
}
import ../helpers/signs_from_markup { read_staff }
import ../music/instrument { Instrument, quartet }
import ../sound/listening { QuietSpeaker, last_heard }
import ../sound/synthesizer { Speaker }

with test_tabs, Speaker = QuietSpeaker {}

fn is_ringed(tab: BrowserTab, player: Instrument, key_name: Str) -> Bool {
  (ring, stop) = (tab.bounding_box(css(".ring.voice-{player.name}")), tab.bounding_box(key_name))
  ring.x < stop.x < ring.x + 8.0 and ring.y < stop.y < ring.y + 8.0
}

test "a new key gives each part its own signature and accidentals" {
  tab = open_tab("/")
  tab.set_reduced_motion(true)
  tab.click("F minor")
  expect keys_in(tab, "#score") == [
    "F minor, 4 flats", "F minor, 4 flats", "G minor, 2 flats", "C minor, 3 flats",
    "D minor, 1 flat",
  ]
  expect read_staff(tab, "#line-flute")
    == "bB4 bE5 bA4 bD5 | F4 G4 A4 B4 C5 A4 C5 nB4 G4 B4 bB4 bG4 B4"
  expect read_staff(tab, "#line-horn") == "bB4 bE5 bA4 | C5 D5 E5 F5 G5 E5 G5 #F5 D5 F5 nF5 bD5 F5"
  for (player, key_name) in [
    (Instrument.flute, "F"),
    (:horn, "C"),
    (:clarinet, "G"),
    (:saxophone, "D"),
  ] {
    expect is_ringed(tab, player, "{key_name} minor")
  }
}

test "a part of eight sharps is respelled unless the reader says not to, and either way it's announced" {
  tab = open_tab("/")
  tab.type("Start from", "Twinkle, Twinkle, Little Star")
  tab.click("B major")
  expect read_staff(tab, "#line-saxophone") == "bB4 bE5 bA4 bD5 | A5 A5 E6 E6 F6 F6 E6"
  expect tab.count(css("#score .announcement")) == 2
  expect tab.has_text(css("#line-saxophone .announcement"), "It’s respelled here in A♭ major")

  tab.click(respelling_switch)
  expect read_staff(tab, "#line-saxophone") == "xF5 #C5 #G5 #D5 #A4 #E5 #B4 | G5 G5 D6 D6 E6 E6 D6"
  expect tab.has_text(css("#line-saxophone .announcement"), "It would be simpler in A♭ major")
}

test "a concert key that has a simpler name says so" {
  tab = open_tab("/")
  tab.click("A♭ minor")
  expect tab.has_text(css("#line-concert .announcement"), "It would be simpler in G♯ minor")
}

test "the simpler key that's said to sound the same does, when the reader picks it" {
  tab = open_tab("/")
  tab.type("Start from", "Twinkle, Twinkle, Little Star")
  tab.click("C♭ major")
  expect tab.has_text(css("#line-concert .announcement"), "B major, which sounds the same")
  tab.click("Hear Concert pitch")
  in_c_flat = last_heard(:piano)

  tab.click("B major")
  tab.click("Hear Concert pitch")
  expect last_heard(:piano) == [71, 71, 78, 78, 80, 80, 78]
  expect last_heard(:piano) == in_c_flat
}

test "in every key, all four parts sound the tune and transpose back to its spelling" {
  set_time_limit(120s)
  tab = open_tab("/")
  if each(false, true) { tab.click(respelling_switch) }
  tab.click("Transposed back")
  keynotes = "A♭ E♭ B♭ F C G D A E B F♯ C♯ G♯ D♯ A♯".words().list()
  for i, first in [68, 63, 70, 65, 60, 67, 62, 69, 64, 71, 66, 61, 68, 63, 70] {
    tab.click("{keynotes[i]} minor")
    tab.click("Hear all four parts")
    wanted = [0, 2, 3, 5, 7, 3, 7, 6, 2, 6, 5, 1, 5].map(semitones => first + semitones)
    for player in quartet {
      expect last_heard(:wind(player)) == wanted[..]
      expect names_in(tab, "#line-{player.name}") == names_in(tab, "#line-concert")
    }
  }

  tab.click("D minor")
  expect names_in(tab, "#line-concert") == "D E F G A F A G♯ E G♯ G E♭ G"
}

test "notes that leave a range are marked and named" {
  tab = open_tab("/")
  expect warnings_in(tab, "#score").is_empty()
  tab.click("B minor")
  expect warnings_in(tab, "#score")
    == ["Too high for the horn: C♯6 (notes 5 and 7). Its highest written note is C6."]

  // The horn's B♯5 is the same pitch as its top C, so it isn't among them.
  expect names_in(tab, "#line-horn") == "F♯ G♯ A B C♯ A C♯ B♯ G♯ B♯ B G B"
  expect tab.texts(css("#score .stray .name")) == ["C♯", "C♯"]

  tab.click("Octave down")
  expect warnings_in(tab, "#score")
    == ["Too low for the flute: B3 (note 1). Its lowest written note is C4."]
  expect tab.is_disabled("Octave down")
}

test "Transposed back keeps the flute's rings, and its warning names the notes as written" {
  tab = open_tab("/")
  tab.click("Octave down")
  tab.click("Transposed back")
  rest = "for the flute: D3 (note 1), E3 (notes 2 and 9), F3 (notes 3 and 6), G3 (notes 4, 11 and 13), A3 (notes 5 and 7), G♯3 (notes 8 and 10), E♭3 (note 12). Its lowest written note is C4."
  expect warnings_in(tab, "#score") == ["As written, too low {rest}"]
  expect tab.count(css("#line-flute .stray")) == 13 and tab.count(css("#score .stray")) == 13
  expect pitch_of(tab, "Horn in F, note 1") == "D3"

  tab.click("As written")
  expect warnings_in(tab, "#score") == ["Too low {rest}"]
}

test "Transposed back rings the horn's G5, since she reads it as D6" {
  tab = open_tab("/")
  tab.set_reduced_motion(true)
  for _ in 0..9 { tab.press_in("Your tune, note 9", "up") }
  tab.click("Transposed back")
  expect played(tab, "#line-horn") == "D4 E4 F4 G4 | A4 F4 A4- | G♯4 (G5) G♯4- | G4 E♭4 G4-"
  expect tab.count(css("#score .stray")) == 1
  expect warnings_in(tab, "#score")
    == ["As written, too high for the horn: D6 (note 9). Its highest written note is C6."]
}

test "transposed back, respelling changes only a warning's names, and no part is announced" {
  tab = open_tab("/")
  tab.set_reduced_motion(true)
  tab.type("Start from", "Twinkle, Twinkle, Little Star")
  for button in ["C♯ major", "Octave up", "Transposed back"] { tab.click(button) }
  for (fifth, sixth) in [("E♭6", "F6"), ("D♯6", "E♯6")] {
    expect played(tab, "#line-horn") == "C♯5 C♯5 (G♯5) (G♯5) | (A♯5) (A♯5) (G♯5)-"
    expect warnings_in(tab, "#line-horn") == [
      "As written, too high for the horn: {fifth} (notes 3, 4 and 7), {sixth} (notes 5 and 6). Its highest written note is C6.",
    ]
    expect tab.count(css("#score .announcement")) == 1
    expect tab.texts(css("#line-concert .announcement")) == [
      "Spelled by interval, this is C♯ major, with 7 sharps. It would be simpler in D♭ major, which sounds the same and has 5 flats.",
    ]
    tab.click(respelling_switch)
  }
}

test "the score plays on through Transposed back and the respelling switch, and Undo stops it" {
  tab = open_tab("/")
  tab.click("Semitone up")
  tab.click("Hear all four parts")
  silences = Speaker.silence.calls.size
  wait(1s)
  tab.click("Transposed back")
  tab.click(respelling_switch)
  expect Speaker.play.calls.size == 1 and Speaker.silence.calls.size == silences
  expect tab.texts(css("#score .sounding .name")) == ["G♭", "G♭", "G♭", "G♭", "G♭"]

  tab.click(undo_in("#score"))
  expect Speaker.silence.calls.size == silences + 1 and tab.count(css(".sounding")) == 0
}

test "Space sounds a note and changes nothing, and the down arrow stops an octave below the keynote" {
  note = "Horn in F, note 1"
  tab = open_tab("/")
  tab.hover(note)
  tab.focus(note)
  before = tab.bounding_box(note).y
  tab.press("space")
  expect last_heard(:wind(:horn)) == [62] and tab.is_disabled(undo_in("#score"))
  wait(1s)
  expect tab.bounding_box(note).y == before

  for _ in 0..10 { tab.press("down") }
  expect pitch_of(tab, tune_note(1)) == "D3" and pitch_of(tab, note) == "A3"
  for _ in 0..7 { tab.press("ctrl+z") }
  expect pitch_of(tab, tune_note(1)) == "D4" and tab.is_disabled(undo_in("#score"))
}

test "moving a note in one part moves it in all of them" {
  tab = open_tab("/")
  tab.press_in("Alto Saxophone in E♭, note 1", "down")
  expect last_heard(:wind(:saxophone)) == [60]
  expect tab.texts(css("#score .note:first-child .name")) == ["C", "C", "D", "G", "A"]
  tab.click("Hear Horn in F")
  expect last_heard(:wind(:horn))[..2] == [60, 64] and last_heard(:wind(:flute)).is_empty()
}

test "a staff stays still while its note is dragged out of range, and the warning comes after" {
  tab = open_tab("/")
  tab.resize(1280, 7000)
  tab.hover("Horn in F, note 1")
  before = tab.bounding_box(css("#line-horn .staff"))
  tab.pointer_down()
  tab.point_at(css("#line-horn .handled"), 100.0, 110.0)
  expect tab.texts(css("#score .stray .name")).size > 0 and warnings_in(tab, "#score").is_empty()
  expect tab.bounding_box(css("#line-horn .staff")) == before
  tab.pointer_up()
  expect tab.has_text(css("#line-flute .range-warning"), "Too low for the flute")
}
