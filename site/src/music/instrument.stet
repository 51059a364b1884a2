// The four instruments: how far each sounds from what it reads, and what it can play.
import ./interval { Interval, Semitones }
import ./melody { Melody }
import ./pitch { Pitch }

// `written_up` is how many semitones above its sound a part is written. The limits are written
// pitches. They're a capable amateur's, and the page states them beside every warning.
pub table Instrument | title: Str | part_name: Str | written_up: Semitones | lowest: Pitch
    | highest: Pitch {
  flute     | "Flute"     | "Flute"                | 0 | Pitch(:c, 4)                 | Pitch(:c, 7)
  clarinet  | "Clarinet"  | "Clarinet in B♭"       | 2 | Pitch(:e, 3)                 | Pitch(:g, 6)
  horn      | "Horn"      | "Horn in F"            | 7 | Pitch(:f, 3, accidental: 1)  | Pitch(:c, 6)
  saxophone | "Saxophone" | "Alto Saxophone in E♭" | 9 | Pitch(:b, 3, accidental: -1) | Pitch(:f, 6)
}

// The essay's four players, in the score's order.
pub const quartet: List<Instrument> = [:flute, :clarinet, :horn, :saxophone]

// A player's place in the quartet, from zero.
pub fn Instrument.seat(self) -> Size {
  quartet.find(self) else panic("the {@part_name} isn't in the quartet")
}

// The interval from what this instrument sounds to what its player reads.
pub fn Instrument.transposition(self) -> Interval { interval.usual(@written_up) }

pub fn Instrument.sounding(self, written: Pitch) -> Pitch {
  written.transposed(@transposition().reversed())
}

// An instrument is named for the note that it sounds when its player reads C.
pub proof fn named_for_their_sound() {
  spec c = Pitch(:c, 5)
  claim Instrument.flute.sounding(c) == c
  claim Instrument.clarinet.sounding(c) == Pitch(:b, 4, accidental: -1)
  claim Instrument.horn.sounding(c) == Pitch(:f, 4)
  claim Instrument.saxophone.sounding(c) == Pitch(:e, 4, accidental: -1)
}

// What comes out when this instrument plays from a page, whoever that was written for.
pub fn Instrument.plays(self, page: Melody) -> Melody {
  page.transposed(@transposition().reversed())
}

pub type Side = below | above

// A note that's out of range. `position` counts the melody's notes from zero.
pub data Stray { position: Int, pitch: Pitch, side: Side }

// This goes by sound and not by spelling, so a flute can play B♯3 and can't play C♭4.
pub fn Instrument.strays(self, page: Melody) -> List<Stray> {
  claim every stray in result {
    0 <= stray.position < page.notes.size and stray.pitch == page.notes[stray.position].pitch
  }

  claim every stray in result {
    match stray.side {
      :below => stray.pitch.height() < @lowest.height()
      :above => stray.pitch.height() > @highest.height()
    }
  }

  claim every position, note in page.notes {
    @lowest.height() <= note.pitch.height() <= @highest.height()
      or any stray in result { stray.position == position }
  }

  // No note is named twice, and they're named in order.
  claim every i in 1..result.size { result[i - 1].position < result[i].position }

  var strays = List<Stray>()
  for position, note in page.notes {
    height = note.pitch.height()
    if height < @lowest.height() {
      strays.push(Stray { position, pitch: note.pitch, side: :below })
    }

    if height > @highest.height() {
      strays.push(Stray { position, pitch: note.pitch, side: :above })
    }
  }

  strays
}
