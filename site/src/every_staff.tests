// Makes up a tune, a guess, a rehearsal and a purchase, and then plays every staff on the page from
// its drawing. The rules are worked out afresh here, with none of the page's arithmetic.
import test_tabs { BrowserTab, browser_only, css, open_tab }
import ./essay/guess { Slide }
import ./essay/wording { listed }
import ./helpers/page { respelling_switch }
import ./music/instrument { Instrument, quartet }
import ./music/songbook { Song }
import ./helpers/notes_from_layout { ReadNote, sight_read }
import ./sound/listening { QuietSpeaker, last_heard }
import ./sound/synthesizer { Speaker }

with test_tabs, Speaker = QuietSpeaker {}

// How far up a part is written, how many sharps that adds, and the written limits as MIDI numbers.
data Facts { letters: Int, semitones: Int, sharps: Int, lowest: Int, highest: Int }

table facts_of(player: Instrument) -> Facts {
  :piccolo         => Facts { letters: -7, semitones: -12, sharps: 0, lowest: 62, highest: 96 }
  :flute           => Facts { letters: 0, semitones: 0, sharps: 0, lowest: 60, highest: 96 }
  :oboe            => Facts { letters: 0, semitones: 0, sharps: 0, lowest: 58, highest: 89 }
  :e_flat_clarinet => Facts { letters: -2, semitones: -3, sharps: 3, lowest: 52, highest: 91 }
  :clarinet        => Facts { letters: 1, semitones: 2, sharps: 2, lowest: 52, highest: 91 }
  :a_clarinet      => Facts { letters: 2, semitones: 3, sharps: -3, lowest: 52, highest: 91 }
  :trumpet         => Facts { letters: 1, semitones: 2, sharps: 2, lowest: 54, highest: 84 }
  :horn            => Facts { letters: 4, semitones: 7, sharps: 1, lowest: 54, highest: 84 }
  :soprano_sax     => Facts { letters: 1, semitones: 2, sharps: 2, lowest: 58, highest: 89 }
  :saxophone       => Facts { letters: 5, semitones: 9, sharps: 3, lowest: 58, highest: 89 }
  :tenor_sax       => Facts { letters: 8, semitones: 14, sharps: 2, lowest: 58, highest: 89 }
  :baritone_sax    => Facts { letters: 12, semitones: 21, sharps: 3, lowest: 57, highest: 89 }
}

type Player = Instrument where it is :flute | :clarinet | :horn | :saxophone
type Sharps = Int where -7 <= it <= 7
type Nudge = Int where -1 <= it <= 1
type Leap = Int where -4 <= it <= 4
data Change { note: Size, steps: Leap, inflection: Nudge }
type Changes = List<Change> where it.size <= 3

data Visit {
  is_on_phone: Bool = false,
  song: Song,
  sharps: Sharps,
  octaves: Nudge = 0,
  changes: Changes = [],
  is_strict: Bool = false,
  player: Player,
  guess: Slide,
  owner: Player,
  customer: Instrument,
  bought: Instrument,
}

fn times(count: Int, step: fn()) {
  for _ in 0..count.abs() { step() }
}

fn carry_out(visit: Visit) -> BrowserTab {
  tab = open_tab("/")
  tab.set_reduced_motion(true)
  if visit.is_on_phone { tab.resize(390, 800) }
  tab.type("Start from", visit.song.title)
  tab.click(css(".spiral button:nth-of-type({visit.sharps + 8})"))
  times(visit.octaves, () => tab.click(if visit.octaves < 0 { "Octave down" } else { "Octave up" }))
  for change in visit.changes {
    tab.focus(css("#tune-{change.note % visit.song.tune().notes.size}"))
    tab.press("enter")
    times(change.steps, () => tab.press(if change.steps < 0 { "down" } else { "up" }))
    tab.click(css("#editor .segmented button:nth-child({change.inflection + 2})"))
  }

  if visit.is_strict { tab.click(respelling_switch) }
  tab.click(css("#guess [role=tab]", text: visit.player.family.title))
  times(visit.guess, () => tab.press_in("Your guess", if visit.guess < 0 { "down" } else { "up" }))
  tab.type("The part on the {visit.player.name}’s stand", "{visit.owner.family.title} part")
  tab.type("I play", visit.customer.part_name)
  tab.type("The part says", visit.bought.part_name)
  tab
}

// The names below a staff have to be those of the notes that are read from it.
fn read(tab: BrowserTab, within: Str) -> List<ReadNote> {
  notes = sight_read(tab, within)
  expect tab.texts(css("{within} .name")) == notes.map(note => note.name())
  notes
}

fn moved(notes: [ReadNote], letters: Int, semitones: Int) -> List<(Int, Int, Int, Int)> {
  notes.map(note => (note.step + letters, note.height() + semitones, note.beats, note.bar))
}

fn as_drawn(notes: [ReadNote]) -> List<(Int, Int, Int, Int)> { moved(notes, 0, 0) }

// What a player sounds from these notes.
fn sounded(player: Instrument, notes: [ReadNote]) -> List<Int> {
  notes.map(note => note.height() - facts_of(player).semitones)
}

fn is_hard(visit: Visit, owner: Instrument) -> Bool {
  (visit.sharps + facts_of(owner).sharps).abs() >= 7
}

// A respelled part is written one letter higher if it had too many sharps, or else one lower.
fn part_of(concert: [ReadNote], owner: Instrument, visit: Visit) -> List<(Int, Int, Int, Int)> {
  respelling = if visit.is_strict or not is_hard(visit, owner) {
    0
  } else if visit.sharps > 0 {
    1
  } else {
    -1
  }

  moved(concert, facts_of(owner).letters + respelling, facts_of(owner).semitones)
}

fn expect_rings(player: Instrument, notes: [ReadNote]) {
  facts = facts_of(player)
  expect notes.map(note => note.is_ringed)
    == notes.map(note => note.height() < facts.lowest or note.height() > facts.highest)
}

// Reads "Too low for the flute: B3 (notes 1 and 3). …" as ["Too low 1 B3", "Too low 3 B3"].
fn named_in(warning: Str) -> List<Text> {
  (sentence, _) = warning.cut('.')
  (opening, _) = sentence.cut_text(" for the ")
  var named = List<Text>(), name = ""
  words = sentence.replace(",", "").replace(")", "").words().list().map(word => "{word}")
  for i, word in words {
    if word.starts_with("(") { name = words[i - 1] }
    if word.to_int() is some(number) { named.push("{opening} {number} {name}") }
  }

  named
}

fn expect_warnings(
  tab: BrowserTab,
  within: Str,
  player: Instrument,
  notes: [ReadNote],
  called: Str? = none,
  too: Str = "Too",
) {
  var past_limits = List<Text>()
  for i, note in notes {
    if note.height() < facts_of(player).lowest {
      past_limits.push("{too} low {i + 1} {note.full_name()}")
    }

    if note.height() > facts_of(player).highest {
      past_limits.push("{too} high {i + 1} {note.full_name()}")
    }
  }

  warnings =
    tab.texts(css("{within} .range-warning", showing: "for the {called else player.name}:"))
  expect warnings.flat_map(warning => named_in(warning)).sorted() == past_limits.sorted()
}

// A phone has the tune on two lines of two bars each.
fn read_editor(tab: BrowserTab) -> List<ReadNote> {
  if tab.count(css("#editor .staff")) == 1 { return read(tab, "#editor") }
  read(tab, "#editor .handled:has(+ .handled)")
    + read(tab, "#editor .handled + .handled").map(note => ReadNote { ..note, bar: note.bar + 2 })
}

fn check_score(tab: BrowserTab, concert: [ReadNote], visit: Visit) {
  expect read(tab, "#line-concert") == concert
  tab.click("Hear all four parts")
  for player in quartet {
    line = "#line-{player.name}"
    notes = read(tab, line)
    expect as_drawn(notes) == part_of(concert, player, visit)
    expect last_heard(:wind(player)) == concert.map(note => note.height())
    expect tab.count(css("{line} .announcement")) == if is_hard(visit, player) { 1 } else { 0 }
    expect_rings(player, notes)
    expect_warnings(tab, line, player, notes)
  }

  // A wrong part is held to the limits of whoever has it, even past the bar that her stand shows.
  wrong_part = read(tab, "#line-{visit.owner.name}")
  expect_warnings(tab, "#rehearsal", visit.player, wrong_part)

  check_transposed_back(tab, concert)
}

// Each part shows the tune, but its rings and warnings still go by what its player reads.
fn check_transposed_back(tab: BrowserTab, concert: [ReadNote]) {
  parts = quartet.map(player => read(tab, "#line-{player.name}"))
  tab.click("Transposed back")
  for i, player in quartet {
    line = "#line-{player.name}"
    notes = read(tab, line)
    expect as_drawn(notes) == as_drawn(concert)
    expect notes.map(note => note.is_ringed) == parts[i].map(note => note.is_ringed)
    expect_warnings(tab, line, player, parts[i], too: "As written, too")
    expect tab.count(css("{line} .announcement")) == 0
  }
}

fn check_guess(tab: BrowserTab, concert: [ReadNote], visit: Visit) {
  notes = read(tab, "#guess")
  expect as_drawn(notes) == moved(concert, notes[0].step - concert[0].step, visit.guess)
  expect_rings(visit.player, notes)
  expect_warnings(tab, "#guess", visit.player, notes)

  tab.click("Check by ear")
  expect last_heard(:piano) == concert.map(note => note.height())
  expect last_heard(:wind(visit.player)) == sounded(visit.player, notes)
  is_right = visit.guess == facts_of(visit.player).semitones
  expect tab.has_text(css("#guess [role=status]"), "That’s the part.") == is_right
}

fn check_stands(tab: BrowserTab, concert: [ReadNote], visit: Visit) {
  tab.click("Hear the rehearsal")

  // The player's own part has left the room, unless it's the one that she was handed.
  on_stands = quartet.filter(owner => owner != visit.player or owner == visit.owner)
  expect tab.texts(css("#rehearsal .announcement")).map(text => "{text.cut(':').0}")
    == on_stands.filter(owner => is_hard(visit, owner)).map(owner => "{owner.family.title} part")

  for player in quartet {
    owner = if player == visit.player { visit.owner } else { player }
    stand = "#stand-{player.name}"
    notes = read(tab, stand)
    expect as_drawn(notes) == part_of(concert.filter(note => note.bar == 0), owner, visit)
    expect_rings(player, notes)

    error = facts_of(owner).semitones - facts_of(player).semitones
    expect last_heard(:wind(player)) == concert.map(note => note.height() + error)
  }
}

fn gets_a_yes(player: Instrument, owner: Instrument, concert: [ReadNote]) -> Bool {
  facts = facts_of(player)
  concert.all(note => {
    written = note.height() + facts_of(owner).semitones
    written - facts.semitones == note.height() and facts.lowest <= written <= facts.highest
  })
}

fn expect_answer(tab: BrowserTab, player: Instrument, owner: Instrument, concert: [ReadNote]) {
  error = facts_of(owner).semitones - facts_of(player).semitones
  side = if error > 0 { "high" } else { "low" }
  answer = match error.abs() {
    0 if gets_a_yes(player, owner, concert) => "Yes. It sounds just as it should."
    0 => "It’s at the right pitch, but this tune goes out of your range."
    1 => "No. It sounds 1 semitone too {side}."
    12 => "Nearly. It’s in the right key, but sounds an octave too {side}."
    24 => "Nearly. It’s in the right key, but sounds two octaves too {side}."
    else => "No. It sounds {error.abs()} semitones too {side}."
  }

  at_pitch = Instrument.all.filter(it => facts_of(it).semitones == facts_of(player).semitones)
  suited = Instrument.all.filter(it => gets_a_yes(it, owner, concert))
  expect tab.texts(css("#part-check :is(.answer, dd)")) == [
    answer,
    listed(at_pitch.map(it => Text(it.part_name))),
    if suited.is_empty() {
      "nobody here, for this tune"
    } else {
      listed(suited.map(it => Text(it.part_name)))
    },
  ]
  expect tab.count(css("#part-check .staff")) == if error == 0 { 1 } else { 2 }
}

fn check_purchase(tab: BrowserTab, concert: [ReadNote], visit: Visit) {
  player = visit.customer
  expect_answer(tab, player, visit.bought, concert)
  for (line, owner) in [("#part-in-hand", visit.bought), ("#part-needed", player)] {
    if tab.count(css(line)) == 0 { continue }
    notes = read(tab, line)
    expect as_drawn(notes) == part_of(concert, owner, visit)
    expect tab.count(css("{line} .announcement")) == if is_hard(visit, owner) { 1 } else { 0 }
    expect_rings(player, notes)
    expect_warnings(tab, line, player, notes, called: player.part_name)

    tab.click(css("{line} button"))
    expect last_heard(:wind(player)) == sounded(player, notes)
    expect last_heard(:piano) == concert.map(note => note.height())
  }
}

fn check_every_staff(visit: Visit) {
  tab = carry_out(visit)
  concert = read_editor(tab)
  expect concert.size == visit.song.tune().notes.size
  check_guess(tab, concert, visit)
  check_stands(tab, concert, visit)
  check_score(tab, concert, visit)
  check_purchase(tab, concert, visit)
}

test "the highest and sharpest tune, spelled strictly, on a phone" {
  set_time_limit(120s)
  check_every_staff(Visit {
    is_on_phone: true,
    song: :mountain_king,
    sharps: 7,
    octaves: 1,
    changes: [1, 3, 4].map(note => Change { note, steps: 4, inflection: 1 }),
    is_strict: true,
    player: :horn,
    guess: 11,
    owner: :saxophone,
    customer: :e_flat_clarinet,
    bought: :baritone_sax,
  })
}

test "the lowest and flattest tune, on a phone's most crowded line" {
  set_time_limit(120s)
  check_every_staff(Visit {
    is_on_phone: true,
    song: :frere_jacques,
    sharps: -7,
    octaves: -1,
    changes: [1, 3, 4].map(note => Change { note, steps: -4, inflection: -1 }),
    player: :saxophone,
    guess: -11,
    owner: :flute,
    customer: :a_clarinet,
    bought: :piccolo,
  })
}

test "a tune with an upbeat, where two parts are respelled and the guess is right" {
  set_time_limit(120s)
  check_every_staff(Visit {
    song: :fur_elise,
    sharps: 5,
    player: :horn,
    guess: 7,
    owner: :clarinet,
    customer: :tenor_sax,
    bought: :horn,
  })
}

test "a tune that leaves a range at both ends" {
  set_time_limit(120s)
  check_every_staff(Visit {
    song: :beautiful_dreamer,
    sharps: 0,
    changes: [
      Change { note: 0, steps: 4, inflection: 1 },
      Change { note: 0, steps: 4, inflection: 0 },
      Change { note: 7, steps: -4, inflection: -1 },
    ],
    player: :horn,
    guess: 0,
    owner: :flute,
    customer: :trumpet,
    bought: :soprano_sax,
  })
}

test "every player gets the right answer about every part, for a tune that only some can reach" {
  set_time_limit(120s)
  tab = open_tab("/")
  tab.set_reduced_motion(true)
  tab.click("Octave down")
  tab.click("B♭ minor")
  concert = read_editor(tab)
  for player in Instrument.all {
    tab.type("I play", player.part_name)
    for owner in Instrument.all {
      tab.type("The part says", owner.part_name)
      expect_answer(tab, player, owner, concert)
    }
  }
}

// Its 200 runs take about 50 minutes in all, so it waits for `stet test --browser`.
test "any tune, guess and rehearsal" (visit: Visit) {
  browser_only()
  set_time_limit(120s)
  check_every_staff(visit)
}
