// Turns the pages in front of the players into the tones that the speaker is asked for.
import ../music/instrument { Instrument }
import ../music/melody { Melody }
import ../music/part { Spelling }
import ../music/verdict

pub const beat = 400ms

// The piano plays the melody as it's meant to be heard, so it sounds just what it reads.
pub type Voice = piano | wind(Instrument)

// `height` is a MIDI number, and the times are in beats.
pub data Tone { voice: Voice, height: Int, start: Int, beats: Int }

// A player, and the page that's in front of her.
pub data Stand { voice: Voice, page: Melody }

pub fn Stand.tones(self) -> List<Tone> {
  heard = match @voice {
    :piano => @page
    :wind(player) => player.plays(@page)
  }

  List.filled_by(heard.notes.size, i => Tone {
    voice: @voice,
    height: heard.notes[i].pitch.height(),
    start: heard.notes[..i].sum(note => Int(note.beats)),
    beats: heard.notes[i].beats,
  })
}

// One voice has the melody's rhythm, and its pitches moved up by `semitones`. The first tone starts
// at once, and each of the others starts as the one before it ends.
spec fn follows(tones: [Tone], voice: Voice, concert: Melody, semitones: Int) -> Bool {
  tones.size == concert.notes.size and every i, note in concert.notes {
    tones[i].voice == voice
      and tones[i].height == note.pitch.height() + semitones
      and tones[i].beats == note.beats
      and tones[i].start == if i == 0 { 0 } else { tones[i - 1].start + tones[i - 1].beats }
  }
}

// Each player sounds the melody itself, in the same octave and rhythm, however the part is spelled.
pub proof fn correct_parts_agree(player: Instrument, concert: Melody, spelling: Spelling) {
  spec page = part.written_for(player, concert, spelling).page
  claim follows(Stand { voice: :wind(player), page }.tones(), :wind(player), concert, 0)
}

// A guess is checked against the piano, so that has to have the melody too.
pub proof fn piano_agrees(concert: Melody) {
  claim follows(Stand { voice: :piano, page: concert }.tones(), :piano, concert, 0)
}

// A wrong part keeps time with the others, and is out by just the distance that the page states.
pub proof fn wrong_parts_keep_time(
  player: Instrument,
  owner: Instrument,
  concert: Melody,
  spelling: Spelling,
) {
  spec stand = Stand { voice: :wind(player), page: part.written_for(owner, concert, spelling).page }
  claim follows(stand.tones(), :wind(player), concert, part.semitones_off(player, owner))
}

// She's told Yes exactly when she'd sound every note at its own pitch and octave, within her
// limits. Every tune has a note, and without one there would be nothing to get wrong.
pub proof fn yes_means_the_tune(
  player: Instrument,
  owner: Instrument,
  concert: Melody,
  spelling: Spelling,
) {
  require concert.notes.size > 0

  spec page = part.written_for(owner, concert, spelling).page
  spec heard = Stand { voice: :wind(player), page }.tones()
  claim heard.size == concert.notes.size
    and (verdict.on_part(player, owner, concert) == :yes) == every i, note in concert.notes {
      heard[i].height == note.pitch.height()
        and player.lowest.height() <= page.notes[i].pitch.height() <= player.highest.height()
    }

  // If the part is off at all, its first note shows it.
  prove heard[0].height == concert.notes[0].pitch.height() + part.semitones_off(player, owner)
  prove every i, note in concert.notes {
    page.notes[i].pitch.height() == note.pitch.height() + owner.written_up
  }
}

// Whatever distance a verdict gives is the one that she hears, on every note.
pub proof fn verdicts_are_heard(
  player: Instrument,
  owner: Instrument,
  concert: Melody,
  spelling: Spelling,
) {
  spec voice = Voice.wind(player)
  spec heard = Stand { voice, page: part.written_for(owner, concert, spelling).page }.tones()
  claim match verdict.on_part(player, owner, concert) {
    :wrong_key(semitones) => semitones % 12 != 0 and follows(heard, voice, concert, semitones)
    :wrong_octave(octaves) => octaves != 0 and follows(heard, voice, concert, 12 * octaves)
    :out_of_range | :yes => follows(heard, voice, concert, 0)
  }
}

// Equal temperament, with the A above middle C at 440 Hz.
pub fn Tone.frequency(self) -> F64 { 440.0 * F64(2).pow(F64(@height - 69) / 12.0) }
