// A speaker that makes no sound, and tells a test what the page asked it for.
import ./synthesizer { Speaker }
import ./tones { Tone, Voice }

pub data QuietSpeaker {}

pub QuietSpeaker is Speaker {
  fn play(self, _tones: [Tone]) {}
  fn silence(self) {}
}

// The MIDI numbers that this voice had in the latest performance.
pub fn last_heard(voice: Voice) -> List<Int> {
  call = Speaker.play.calls.last() else return []
  call.args.tones.filter(tone => tone.voice == voice).map(tone => tone.height)
}
