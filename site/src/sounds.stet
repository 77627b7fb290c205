// Metal rings when a shard finds its place.
import browser
import icons { Icon }
import storage
import ./workshop

// A struck disc's overtones aren't whole multiples of its note, which is why it sounds like metal.
const overtones = [1.0, 2.76, 5.4]

live setting = storage.slot("hubcap-sound", true)
var audio: AudioContext? = none

live pinned = workshop.bench.pinned_count()
live locked = workshop.bench.pile().count(index => workshop.bench.is_locked(index))

// Each step toward a restoration rings a higher note.
task ring_for_progress {
  restart on workshop.bench.find

  loop {
    before = @pinned + @locked
    await until @pinned + @locked != before
    if @pinned + @locked > before { strike(330.0 + 66.0 * F64(@pinned + @locked), 0.35) }
  }
}

task ring_for_restoration {
  run while workshop.is_fresh

  for note in [392.0, 493.9, 587.3, 784.0] {
    strike(note, 1.8)
    await sleep(150ms)
  }
}

fn strike(pitch: F64, seconds: F64) {
  if not @setting.value { return }
  if @audio is none and window.supports("AudioContext") { @audio = AudioContext() }
  context = @audio else return
  now = context.current_time
  for overtone in overtones {
    tone = OscillatorNode(context, frequency: pitch * overtone)
    volume = GainNode(context)
    volume.gain.set_value_at_time(0.09 / overtone, now)
    volume.gain.exponential_ramp_to_value_at_time(0.0005, now + seconds / overtone.sqrt())
    tone.connect(volume)
    volume.connect(context.destination)
    tone.start(now)
    tone.stop(now + seconds)
  }
}

fn toggle() { @setting.set(not @setting.value) }

pub view SoundSwitch() {
  <button
    class="icon"
    aria-label="Sound"
    data-tip="Sound"
    aria-pressed={@setting.value}
    on.click={toggle()}
  >
    <Icon name={if @setting.value { icons.volume_2 } else { icons.volume_x }}/>
  </button>
}
