// Turns the pages in front of the players into the tones that the speaker is asked for.
import ../music/instrument { Instrument }
import ../music/melody { Melody }
import ../music/part { Spelling }

pub const beat = 400ms

// The piano plays the melody as it's meant to be heard, so it sounds just what it reads.
pub type Voice = piano | wind(Instrument)

// `height` is a MIDI number, and the times are in beats.
pub data Tone { voice: Voice, height: Int, start: Int, beats: Int }

// A player, and the page that's in front of her.
pub data Stand { voice: Voice, page: Melody }

pub fn Stand.tones(self) -> List<Tone> {
  heard = match @voice {
    :piano => @page
    :wind(player) => player.plays(@page)
  }

  List.filled_by(heard.notes.size, i => Tone {
    voice: @voice,
    height: heard.notes[i].pitch.height(),
    start: heard.notes[..i].sum(note => Int(note.beats)),
    beats: heard.notes[i].beats,
  })
}

pub proof fn correct_parts_agree(player: Instrument, concert: Melody, spelling: Spelling) {
  spec tones =
    Stand { voice: :wind(player), page: part.written_for(player, concert, spelling).page }.tones()
  claim tones.size == concert.notes.size
  claim every i, note in concert.notes {
    tones[i].height == note.pitch.height() and tones[i].beats == note.beats
  }
}

// Equal temperament, with the A above middle C at 440 Hz.
pub fn Tone.frequency(self) -> F64 { 440.0 * F64(2).pow(F64(@height - 69) / 12.0) }
