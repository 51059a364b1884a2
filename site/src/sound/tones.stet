// Turns the pages in front of the players into the tones that the speaker is asked for.
import ../music/instrument { Instrument }
import ../music/melody { Melody }
import ../music/part { Spelling }

pub const beat = 400ms

// The piano plays the melody as it's meant to be heard, so it sounds just what it reads.
pub type Voice = piano | wind(Instrument)

// `height` is a MIDI number, and the times are in beats.
pub data Tone { voice: Voice, height: Int, start: Int, beats: Int }

// A player, and the page that's in front of her.
pub data Stand { voice: Voice, page: Melody }

pub fn Stand.tones(self) -> List<Tone> {
  heard = match @voice {
    :piano => @page
    :wind(player) => player.plays(@page)
  }

  List.filled_by(heard.notes.size, i => Tone {
    voice: @voice,
    height: heard.notes[i].pitch.height(),
    start: heard.notes[..i].sum(note => Int(note.beats)),
    beats: heard.notes[i].beats,
  })
}

// One voice has the melody's rhythm, and its pitches moved up by `semitones`. The first tone starts
// at once, and each of the others starts as the one before it ends.
spec fn follows(tones: [Tone], voice: Voice, concert: Melody, semitones: Int) -> Bool {
  tones.size == concert.notes.size and every i, note in concert.notes {
    tones[i].voice == voice
      and tones[i].height == note.pitch.height() + semitones
      and tones[i].beats == note.beats
      and tones[i].start == if i == 0 { 0 } else { tones[i - 1].start + tones[i - 1].beats }
  }
}

pub proof fn correct_parts_agree(player: Instrument, concert: Melody, spelling: Spelling) {
  spec page = part.written_for(player, concert, spelling).page
  claim follows(Stand { voice: :wind(player), page }.tones(), :wind(player), concert, 0)
}

// A guess is checked against the piano, so that has to have the melody too.
pub proof fn piano_agrees(concert: Melody) {
  claim follows(Stand { voice: :piano, page: concert }.tones(), :piano, concert, 0)
}

// A wrong part keeps time with the others, and is out by just the distance that the page states.
pub proof fn wrong_parts_keep_time(
  player: Instrument,
  owner: Instrument,
  concert: Melody,
  spelling: Spelling,
) {
  spec stand = Stand { voice: :wind(player), page: part.written_for(owner, concert, spelling).page }
  claim follows(stand.tones(), :wind(player), concert, part.error(player, owner))
}

// Equal temperament, with the A above middle C at 440 Hz.
pub fn Tone.frequency(self) -> F64 { 440.0 * F64(2).pow(F64(@height - 69) / 12.0) }
