// The twelve instruments: how far each sounds from what it reads, and what it can play.
import ./interval { Interval, Semitones }
import ./melody { Melody }
import ./pitch { Pitch }

// The instruments of one family share a sound, a picture and a color.
pub table Family | title: Str {
  flute          | "Flute"
  oboe           | "Oboe"
  clarinet       | "Clarinet"
  trumpet        | "Trumpet"
  horn           | "Horn"
  saxophone      | "Saxophone"
}

// `short_name` is for the essay's sentences, and `part_name` is what's printed on a part.
// `written_up` is how many semitones above its sound a part is written. The limits are written
// pitches. They're a capable amateur's, and the page states them beside every warning. As in the
// essay's words, a plain `clarinet` is the one in B♭, and a plain `saxophone` is the alto.
pub table Instrument | family: Family | short_name: Str | part_name: Str | written_up: Semitones
    | lowest: Pitch | highest: Pitch {
  piccolo         | :flute     | "piccolo"      | "Piccolo"                  | -12 | Pitch(:d, 4) | Pitch(:c, 7)
  flute           | :flute     | "flute"        | "Flute"                    | 0   | Pitch(:c, 4) | Pitch(:c, 7)
  oboe            | :oboe      | "oboe"         | "Oboe"                     | 0   | b_flat_3     | Pitch(:f, 6)
  e_flat_clarinet | :clarinet  | "E♭ clarinet"  | "Clarinet in E♭"           | -3  | Pitch(:e, 3) | Pitch(:g, 6)
  clarinet        | :clarinet  | "clarinet"     | "Clarinet in B♭"           | 2   | Pitch(:e, 3) | Pitch(:g, 6)
  a_clarinet      | :clarinet  | "A clarinet"   | "Clarinet in A"            | 3   | Pitch(:e, 3) | Pitch(:g, 6)
  trumpet         | :trumpet   | "trumpet"      | "Trumpet in B♭"            | 2   | f_sharp_3    | Pitch(:c, 6)
  horn            | :horn      | "horn"         | "Horn in F"                | 7   | f_sharp_3    | Pitch(:c, 6)
  soprano_sax     | :saxophone | "soprano sax"  | "Soprano Saxophone in B♭"  | 2   | b_flat_3     | Pitch(:f, 6)
  saxophone       | :saxophone | "saxophone"    | "Alto Saxophone in E♭"     | 9   | b_flat_3     | Pitch(:f, 6)
  tenor_sax       | :saxophone | "tenor sax"    | "Tenor Saxophone in B♭"    | 14  | b_flat_3     | Pitch(:f, 6)
  baritone_sax    | :saxophone | "baritone sax" | "Baritone Saxophone in E♭" | 21  | Pitch(:a, 3) | Pitch(:f, 6)
}

const f_sharp_3 = Pitch(:f, 3, accidental: 1)
const b_flat_3 = Pitch(:b, 3, accidental: -1)

// The essay's four players, in the score's order.
pub const quartet: List<Instrument> = [:flute, :clarinet, :horn, :saxophone]

// A player's place in the quartet, from zero.
pub fn Instrument.seat(self) -> Size {
  quartet.find(self) else panic("the {@part_name} isn't in the quartet")
}

// The interval from what this instrument sounds to what its player reads.
pub fn Instrument.transposition(self) -> Interval { interval.usual(@written_up) }

pub fn Instrument.sounding(self, written: Pitch) -> Pitch {
  written.transposed(@transposition().reversed())
}

// An instrument is named for the note that it sounds when its player reads C.
pub proof fn named_for_their_sound(player: Instrument) {
  claim player.sounding(Pitch(:c, 5)) == match player {
    :piccolo => Pitch(:c, 6)
    :flute | :oboe => Pitch(:c, 5)
    :e_flat_clarinet => Pitch(:e, 5, accidental: -1)
    :clarinet | :trumpet | :soprano_sax => Pitch(:b, 4, accidental: -1)
    :a_clarinet => Pitch(:a, 4)
    :horn => Pitch(:f, 4)
    :saxophone => Pitch(:e, 4, accidental: -1)
    :tenor_sax => Pitch(:b, 3, accidental: -1)
    :baritone_sax => Pitch(:e, 3, accidental: -1)
  }
}

// What comes out when this instrument plays from a page, whoever that was written for.
pub fn Instrument.plays(self, page: Melody) -> Melody {
  page.transposed(@transposition().reversed())
}

pub type Side = below | above

// A note that's out of range. `position` counts the melody's notes from zero.
pub data Stray { position: Int, pitch: Pitch, side: Side }

// This goes by sound and not by spelling, so a flute can play B♯3 and can't play C♭4.
pub fn Instrument.strays(self, page: Melody) -> List<Stray> {
  claim every stray in result {
    0 <= stray.position < page.notes.size and stray.pitch == page.notes[stray.position].pitch
  }

  claim every stray in result {
    match stray.side {
      :below => stray.pitch.height() < @lowest.height()
      :above => stray.pitch.height() > @highest.height()
    }
  }

  claim every position, note in page.notes {
    @lowest.height() <= note.pitch.height() <= @highest.height()
      or any stray in result { stray.position == position }
  }

  // No note is named twice, and they're named in order.
  claim every i in 1..result.size { result[i - 1].position < result[i].position }

  var strays = List<Stray>()
  for position, note in page.notes {
    height = note.pitch.height()
    if height < @lowest.height() {
      strays.push(Stray { position, pitch: note.pitch, side: :below })
    }

    if height > @highest.height() {
      strays.push(Stray { position, pitch: note.pitch, side: :above })
    }
  }

  strays
}
