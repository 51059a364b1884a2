import test_tabs { BrowserTab, css, open_tab, wait }
import ../helpers/page { warnings_in }
import ../music/instrument { Instrument, quartet }
import ../helpers/signs_from_markup { read_staff }
import ../sound/listening { QuietSpeaker, last_heard }
import ../sound/synthesizer { Speaker }

with test_tabs, Speaker = QuietSpeaker {}

fn results(tab: BrowserTab) -> List<Text> { tab.texts(css(".stand .result")) }

fn first_heard() -> List<Int> { quartet.map(player => last_heard(:wind(player))[0]) }

// How many rows above the tune's outline each of a player's bars is drawn.
fn rows_above(tab: BrowserTab, player: Instrument) -> List<Int> {
  targets = tab.bounding_boxes(css(".roll .target"))
  row = tab.bounding_boxes(css(".roll .row-of-keys"))[0].height
  bars = tab.bounding_boxes(css(".roll .voice-{player.name}"))
  List.filled_by(bars.size, i => {
    gap = (targets[i].y + targets[i].height / 2.0) - (bars[i].y + bars[i].height / 2.0)
    (gap / row).round().to_int_clamped(-99, 99)
  })
}

test "with the right parts, everyone sounds the tune" {
  tab = open_tab("/")
  tab.click("Hear the rehearsal")
  for player in quartet {
    expect last_heard(:wind(player)) == [62, 64, 65, 67, 69, 65, 69, 68, 64, 68, 67, 63, 67]
  }

  expect results(tab).all(text => text == "Sounds right") and tab.is_disabled("Put it right")
}

test "a saxophone with the clarinet's part is heard and drawn seven semitones low" {
  tab = open_tab("/")
  tab.set_reduced_motion(true)
  tab.type("The part on the saxophone’s stand", "Clarinet part")
  expect read_staff(tab, "#stand-saxophone") == "#F5 | E4 F4 G4 A4"
  expect first_heard() == [62, 62, 62, 55]
  expect results(tab)[3] == "Sounds 7 semitones too low"
  expect rows_above(tab, :saxophone) == List.filled(13, -7)
  expect rows_above(tab, :flute) == List.filled(13, 0)
  expect tab.is_visible("Nobody misreads a note, yet every note from the saxophone is wrong.")

  tab.click("Put it right")
  expect first_heard() == [62, 62, 62, 62]
    and tab.is_visible("Four different pages, and one sound.")
  expect tab.value("The part on the saxophone’s stand") == "saxophone"
}

test "each return hands out the parts that its story tells of" {
  tab = open_tab("/")
  tab.click("“We copied the flute part for our clarinetist.”")
  expect first_heard() == [62, 60, 62, 62]
  tab.click("“He plays alto sax, but the clarinet book was on sale.”")
  expect first_heard() == [62, 62, 62, 55]
  tab.click("“Somebody dropped the folders.”")
  expect first_heard() == [64, 60, 64, 60]
  expect results(tab)[..2] == ["Sounds 2 semitones too high", "Sounds 2 semitones too low"]
}

test "a wrong part is held to the range of whoever has to play it" {
  tab = open_tab("/")
  tab.type("Start from", "Für Elise")
  expect tab.count(css("#rehearsal .range-warning")) == 0
  tab.type("The part on the horn’s stand", "Saxophone part")
  expect warnings_in(tab, "#rehearsal")
    == ["Too high for the horn: C♯6 (notes 1, 3 and 5). Its highest written note is C6."]
  expect tab.texts(css("#stand-horn .stray .name")) == ["C♯"]
}

fn announcements(tab: BrowserTab) -> List<Text> { tab.texts(css("#rehearsal .announcement")) }

test "respelled parts are announced below the stands, at the figure's full width" {
  clarinet = "Clarinet part: Spelled by interval, this is A♯ minor, with 7 sharps. "
    + "It’s respelled here in B♭ minor, which sounds the same and has 5 flats."
  saxophone = "Saxophone part: Spelled by interval, this is E♯ minor, with 8 sharps. "
    + "It’s respelled here in F minor, which sounds the same and has 4 flats."

  tab = open_tab("/")
  tab.resize(each(390, 1280), 800)
  tab.click("G♯ minor")
  expect tab.count(css(".stand .announcement")) == 0
  expect announcements(tab) == [clarinet, saxophone]

  grid = tab.bounding_box(css("#rehearsal .stands"))
  for box in tab.bounding_boxes(css("#rehearsal .announcement")) {
    expect box.y >= grid.y + grid.height and box.width == grid.width
  }

  tab.type("The part on the saxophone’s stand", "Clarinet part")
  expect announcements(tab) == [clarinet]
}

fn announced_parts(tab: BrowserTab) -> List<Text> {
  announcements(tab).map(text => "{text.cut(':').0}")
}

test "each part that's on any stand is announced once, in the score's order" {
  tab = open_tab("/")
  expect announcements(tab).is_empty()
  tab.click("A♯ minor")
  tab.click("“Somebody dropped the folders.”")
  expect announced_parts(tab) == ["Flute part", "Clarinet part", "Horn part", "Saxophone part"]

  tab.type("The part on the flute’s stand", "Saxophone part")
  expect announced_parts(tab) == ["Flute part", "Horn part", "Saxophone part"]
  tab.click("C♯ minor")
  expect announced_parts(tab) == ["Saxophone part"]
}

test "the roll's labels and its highlight are in the right places" {
  tab = open_tab("/")
  tab.click("Hear the rehearsal")
  wait(1300ms)

  // The fourth note of the tune is G4.
  fourth = tab.bounding_boxes(css(".roll .target"))[3]
  label = tab.bounding_box(css(".roll text", text: "G4"))
  now = tab.bounding_box(css(".roll .now"))
  expect fourth.y < label.y + label.height / 2.0 < fourth.y + fourth.height
  expect now.x < fourth.x + fourth.width / 2.0 < now.x + now.width
}
