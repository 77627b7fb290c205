// Metal rings when a shard finds its place.
import icons { Icon }
import storage
import ./speaker { Speaker }
import ./workshop

live setting = storage.slot("hubcap-sound", true)

live pinned = workshop.bench.pinned_count()
live locked = workshop.bench.pile().count(index => workshop.bench.is_locked(index))

// Each step toward a restoration rings a higher note. Taking down a cap isn't one, even if the dig
// has its number.
task ring_for_progress {
  restart on workshop.opening.find, workshop.opening.is_from_fence

  loop {
    before = @pinned + @locked
    await until @pinned + @locked != before
    if @pinned + @locked > before { strike(330.0 + 66.0 * F64(@pinned + @locked), 0.35) }
  }
}

task ring_for_restoration {
  run while workshop.phase == :just_restored

  for note in [392.0, 493.9, 587.3, 784.0] {
    strike(note, 1.8)
    await sleep(150ms)
  }
}

fn strike(pitch: F64, seconds: F64) {
  claim before Speaker.ring(_, _) { @setting.value }

  if not @setting.value { return }
  Speaker.ring(pitch, seconds)
}

fn toggle() { @setting.set(not @setting.value) }

pub view SoundSwitch() {
  <button
    class="icon"
    aria-label="Sound"
    data-tip="Sound"
    aria-pressed={@setting.value}
    on.click={toggle()}
  >
    <Icon name={if @setting.value { icons.volume_2 } else { icons.volume_x }}/>
  </button>
}
