// Makes the instruments' sounds with the browser's Web Audio.
import browser
import ./tones { Tone, Voice }

// Tests put a fake in its place, to hear which tones the page asks for.
pub port Speaker {
  play(tones: [Tone])
  silence()
}

// `harmonics` are the strengths of the overtones, from the fundamental up. `attack` is in seconds,
// `vibrato` in cents, and `pan` runs from -1 on the left to 1 on the right.
data Timbre { harmonics: List<F64>, attack: F64, level: F64, vibrato: F64 = 0.0, pan: F64 = 0.0 }

fn timbre_of(voice: Voice) -> Timbre {
  :wind(player) = voice else return Timbre {
    harmonics: [1.0, 0.45, 0.22, 0.14, 0.07, 0.04],
    attack: 0.006,
    level: 0.34,
  }

  match player.family {
    :flute => Timbre {
      harmonics: [1.0, 0.32, 0.12, 0.04, 0.02],
      attack: 0.06,
      level: 0.17,
      vibrato: 7.0,
      pan: -0.45,
    }

    // An oboe's overtones are stronger than its fundamental, which makes it sound nasal.
    :oboe => Timbre {
      harmonics: [0.5, 0.7, 1.0, 0.75, 0.3, 0.32, 0.2, 0.1, 0.06],
      attack: 0.025,
      level: 0.19,
      vibrato: 6.0,
      pan: -0.3,
    }

    // A clarinet's straight bore favors the odd harmonics, which makes it sound hollow.
    :clarinet => Timbre {
      harmonics: [1.0, 0.04, 0.66, 0.06, 0.38, 0.05, 0.17, 0.03, 0.07],
      attack: 0.035,
      level: 0.15,
      pan: -0.15,
    }

    // A trumpet's overtones fall away slowly, which makes it sound bright.
    :trumpet => Timbre {
      harmonics: [0.85, 1.0, 0.9, 0.78, 0.66, 0.52, 0.4, 0.3, 0.22, 0.15, 0.1, 0.06],
      attack: 0.02,
      level: 0.22,
      pan: 0.3,
    }
    :horn => Timbre {
      harmonics: [1.0, 0.72, 0.42, 0.22, 0.11, 0.05, 0.02],
      attack: 0.07,
      level: 0.2,
      pan: 0.15,
    }
    :saxophone => Timbre {
      harmonics: [1.0, 0.8, 0.55, 0.6, 0.38, 0.34, 0.2, 0.16, 0.1, 0.07, 0.05],
      attack: 0.03,
      level: 0.2,
      vibrato: 5.0,
      pan: 0.45,
    }
  }
}

// A browser allows sound only after a click or a key press, so this is made for the first tone.
var audio: AudioContext? = none

// All the tones that were last asked for go through this, so that they can be faded out together.
var fader: GainNode? = none

// A wave is slow to make, and making one for each tone would hold up the first beat.
var waves = Map<Voice, PeriodicWave>()

pub data Synthesizer {}

pub Synthesizer is Speaker {
  fn play(self, tones: [Tone]) { schedule(tones) }
  fn silence(self) { fade_out() }
}

fn schedule(all: [Tone]) {
  if @audio is none and window.supports("AudioContext") { @audio = AudioContext() }
  context = @audio else return
  wake(context)

  output = GainNode(context)
  output.connect(context.destination)
  @fader = output
  first_beat = context.current_time + 0.03
  for tone in all { start_tone(context, tone, first_beat, output) }
}

// A finger's first touch doesn't count as a click until it's lifted. So a tone that was asked for
// before then waits, with the context asleep.
task wake_on_release {
  loop {
    await Window.wait_for(["pointerup"])
    if @audio is some(context) { wake(context) }
  }
}

action wake(context: AudioContext) {
  overlap if running

  if context.state != :running {
    await context.resume() catch _ {}
  }
}

// The faded tones are then unplugged, so that the browser needn't go on working them out.
action fade_out() {
  overlap if running

  context = @audio else return
  output = @fader.take() else return
  output.gain.set_target_at_time(0, context.current_time, 0.015)
  await sleep(200ms)
  output.disconnect()
}

fn start_tone(context: AudioContext, tone: Tone, first_beat: F64, output: AudioNode) {
  timbre = timbre_of(tone.voice)
  seconds_a_beat = F64(tones.beat.ms()) / 1000.0
  start = first_beat + F64(tone.start) * seconds_a_beat

  // The player lets go a little early, so that repeated notes can be told apart.
  release = start + F64(tone.beats) * seconds_a_beat - 0.06
  end = release + 0.3

  source = OscillatorNode(
    context,
    frequency: tone.frequency(),
    periodic_wave: wave_for(context, tone.voice),
  )
  if timbre.vibrato > 0.0 { add_vibrato(context, source, timbre.vibrato, start, end) }

  // A note gets brighter as it speaks.
  filter = BiquadFilterNode(context, type: :lowpass, frequency: tone.frequency() * 2.0)
  filter.frequency.set_target_at_time(6000, start, timbre.attack)

  envelope = GainNode(context, gain: 0)
  envelope.gain.set_target_at_time(timbre.level, start, timbre.attack / 3.0)
  if tone.voice == :piano { envelope.gain.set_target_at_time(0, start + 0.02, 0.45) }
  envelope.gain.set_target_at_time(0, release, 0.035)

  place = StereoPannerNode(context, pan: timbre.pan)
  source.connect(filter)
  filter.connect(envelope)
  envelope.connect(place)
  place.connect(output)
  source.start(start)
  source.stop(end)
}

fn wave_for(context: AudioContext, voice: Voice) -> PeriodicWave {
  if @waves.get(voice) is some(wave) { return wave }
  wave = PeriodicWave(context, imag: [0.0] + timbre_of(voice).harmonics)
  @waves[voice] = wave
  wave
}

fn add_vibrato(context: AudioContext, source: OscillatorNode, cents: F64, start: F64, end: F64) {
  wobble = OscillatorNode(context, frequency: 5.2)
  depth = GainNode(context, gain: 0)
  depth.gain.set_target_at_time(cents, start + 0.15, 0.15)
  wobble.connect(depth)
  depth.connect(source.detune)
  wobble.start(start)
  wobble.stop(end)
}
