// The page that one player reads, made from a melody at the pitch that's to be heard.
import ./instrument { Instrument, quartet }
import ./interval { Interval }
import ./key { Key }
import ./melody { Melody }

// What to do when transposing leads to a key of seven or more sharps or flats.
pub type Spelling = simpler | strict

// Two keys that sound alike: the one that the interval leads to, and one that's easier to read.
pub data Equivalents { strict: Key, simpler: Key }

// `interval` is the one that every note really moved by, including any respelling.
pub data Part { page: Melody, interval: Interval, equivalents: Equivalents? }

// Transposes a melody, and says so if the key that it lands in has a simpler name.
pub fn transpose(concert: Melody, by: Interval, spelling: Spelling) -> Part {
  spec strict_key = concert.key.transposed(by)

  // Every note moves by one interval, which is the one asked for unless the key was respelled.
  claim result.page == concert.transposed(result.interval)
  claim result.interval.semitones == by.semitones
  claim if result.equivalents is none or spelling == :strict { result.interval == by }

  // No key is respelled without an announcement, and no simpler key goes unannounced.
  claim (result.equivalents is not none) == (strict_key.fifths.abs() > 6)
  claim if result.equivalents is some(keys) {
    keys.strict == strict_key
      and keys.simpler.mode == concert.key.mode
      and keys.simpler.fifths.abs() <= 6
      and (keys.strict.fifths - keys.simpler.fifths) % 12 == 0
      and result.page.key == if spelling == :strict { keys.strict } else { keys.simpler }
  }

  strict = concert.key.transposed(by)
  respelling = strict.simplification()
    else return Part { page: concert.transposed(by), interval: by, equivalents: none }

  equivalents = Equivalents { strict, simpler: strict.transposed(respelling) }
  used = if spelling == :simpler { by.plus(respelling) } else { by }
  Part { page: concert.transposed(used), interval: used, equivalents }
}

pub fn written_for(player: Instrument, concert: Melody, spelling: Spelling) -> Part {
  transpose(concert, player.transposition(), spelling)
}

// The score's top staff, as a part that isn't moved, so that a simpler key is found for it as for
// any other. It's never respelled, since the reader chose its key.
pub fn at_concert_pitch(concert: Melody) -> Part {
  claim result.page == concert
  claim (result.equivalents is not none) == (concert.key.fifths.abs() > 6)

  transpose(concert, interval.unison, :strict)
}

// What the claims on `transpose` come to for each player. A part is written at its instrument's
// interval, unless it's respelled, and it's announced just when that leads to a hard key.
pub proof fn written_by_interval(player: Instrument, concert: Melody, spelling: Spelling) {
  spec letters = match player {
    :piccolo => -7
    :e_flat_clarinet => -2
    :flute | :oboe => 0
    :clarinet | :trumpet | :soprano_sax => 1
    :a_clarinet => 2
    :horn => 4
    :saxophone => 5
    :tenor_sax => 8
    :baritone_sax => 12
  }

  spec sharps = match player {
    :a_clarinet => -3
    :piccolo | :flute | :oboe => 0
    :horn => 1
    :clarinet | :trumpet | :soprano_sax | :tenor_sax => 2
    :e_flat_clarinet | :saxophone | :baritone_sax => 3
  }

  spec written = written_for(player, concert, spelling)
  spec is_hard = (concert.key.fifths + sharps).abs() >= 7
  claim written.page == concert.transposed(written.interval)
  claim (written.equivalents is not none) == is_hard
  claim if is_hard and spelling == :simpler {
    written.page.key.fifths.abs() < 7
  } else {
    written.interval.steps == letters and written.page.key.fifths == concert.key.fifths + sharps
  }
}

pub fn Part.transposed_back(self) -> Melody { @page.transposed(@interval.reversed()) }

// The key and every note come back as they were spelled, even from a part that was respelled.
pub proof fn there_and_back(player: Instrument, concert: Melody, spelling: Spelling) {
  claim written_for(player, concert, spelling).transposed_back() == concert
}

// How many semitones too high a player sounds from the part that was written for `owner`. That she
// does, on every note, is proved by `wrong_parts_keep_time` in sound/tones.stet.
pub fn semitones_off(player: Instrument, owner: Instrument) -> Int {
  owner.written_up - player.written_up
}

// None of the essay's four players can use another's part, though a trumpet, say, can use a
// clarinet's.
pub proof fn quartet_shares_no_part(player: Instrument, owner: Instrument) {
  claim if quartet.has(player) and quartet.has(owner) {
    (semitones_off(player, owner) == 0) == (player == owner)
  }
}
