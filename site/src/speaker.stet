// Plays a note. It's a port, so that a test can hear what's played.
import browser

// A struck disc's overtones aren't whole multiples of its note, which is why it sounds like metal.
const overtones = [1.0, 2.76, 5.4]

pub port Speaker {
  ring(pitch: F64, seconds: F64)
}

pub data WebAudio {}

pub WebAudio is Speaker {
  fn ring(self, pitch: F64, seconds: F64) { play(pitch, seconds) }
}

var audio: AudioContext? = none

fn play(pitch: F64, seconds: F64) {
  if @audio is none and window.supports("AudioContext") { @audio = AudioContext() }
  context = @audio else return
  now = context.current_time
  for overtone in overtones {
    tone = OscillatorNode(context, frequency: pitch * overtone)
    volume = GainNode(context)
    volume.gain.set_value_at_time(0.09 / overtone, now)
    volume.gain.exponential_ramp_to_value_at_time(0.0005, now + seconds / overtone.sqrt())
    tone.connect(volume)
    volume.connect(context.destination)
    tone.start(now)
    tone.stop(now + seconds)
  }
}
