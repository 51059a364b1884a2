// Whether the part that was written for one instrument will do for a player of another.
import ./instrument { Instrument }
import ./melody { Melody }
import ./part

// No two instruments are three octaves apart.
pub type Octaves = Int where -2 <= it <= 2

// The distances are how far too high she sounds, and are negative if she's too low.
pub type Verdict = wrong_key(semitones: Int) | wrong_octave(octaves: Octaves) | out_of_range | yes

// Respelling a part changes neither its sound nor which notes are in range.
pub fn on_part(player: Instrument, owner: Instrument, concert: Melody) -> Verdict {
  claim (result == :yes)
    == (part.semitones_off(player, owner) == 0 and every note in concert.notes {
      player.lowest.height() <= note.pitch.height() + owner.written_up <= player.highest.height()
    })

  distance = part.semitones_off(player, owner)
  if distance % 12 != 0 { return :wrong_key(distance) }
  if distance != 0 { return :wrong_octave(distance / 12) }
  page = part.written_for(owner, concert, :strict).page
  if player.strays(page).is_empty() { :yes } else { :out_of_range }
}

// The parts that this player sounds at pitch, whatever the tune.
pub fn parts_at_pitch(player: Instrument) -> List<Instrument> {
  claim every owner: Instrument {
    result.has(owner) == (part.semitones_off(player, owner) == 0)
  }

  Instrument.all.filter(owner => owner.written_up == player.written_up)
}

pub fn players_suited(owner: Instrument, concert: Melody) -> List<Instrument> {
  claim every player: Instrument {
    result.has(player) == (on_part(player, owner, concert) == :yes)
  }

  Instrument.all.filter(player => on_part(player, owner, concert) == :yes)
}

// Nobody is sold another instrument's part for a tune that she couldn't play from her own.
pub proof fn her_own_part_is_best(player: Instrument, owner: Instrument, concert: Melody) {
  claim if on_part(player, owner, concert) == :yes { on_part(player, player, concert) == :yes }
}
