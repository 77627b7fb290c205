// The controls and gauges under the bench.
import icons { Icon }
import ./coach
import ./darkroom
import ./finder { Finder }
import ./help { Help }
import ./rules/grid { fewest_repeats, most_repeats }
import ./sounds { SoundSwitch }
import ./workshop

pub view Dashboard() {
  <div class="dashboard">
    <p class="advice" role="status"><span>{coach.words}</span></p>
    <div class="fitting" role="group" aria-label="Fitting">
      <button
        aria-pressed={workshop.bench.has_copies}
        disabled={workshop.is_restored}
        on.click={workshop.switch_copies()}
      >
        <span class="lever"></span>"Copies"
      </button>
      <button class="solder" disabled={not workshop.can_solder} on.click={workshop.solder()}>
        <Icon name={icons.link}/>"Solder"
      </button>
      <button disabled={not workshop.can_unsolder} on.click={workshop.unsolder()}>
        <Icon name={icons.unlink}/>"Unsolder"
      </button>
    </div>
    <div class="counts" role="group" aria-label="Repeats">
      <span class="caption">"How many repeats?"</span>
      for count in fewest_repeats..=most_repeats {
        <button
          aria-label="{count} repeats"
          aria-pressed={count == workshop.bench.count}
          disabled={workshop.is_restored}
          on.click={workshop.set_count(count)}
        >
          "{count}"
        </button>
      }
    </div>
    <div class="gauges">
      <Gauge name="Covered" percent={darkroom.reading?.percent_covered()}/>
      <Gauge name="Agreeing" percent={darkroom.reading?.percent_agreed()}/>
    </div>
    <div class="tools">
      <button class="hint" disabled={workshop.is_restored} on.click={coach.ask()}>
        <Icon name={icons.lightbulb}/>"Hint"
      </button>
      <Finder/>
      <SoundSwitch/>
      <Help/>
    </div>
  </div>
}

view Gauge(name: Str, percent: Int?) {
  <div class="gauge" class.full={percent == 100}>
    <span class="caption">{name}</span>
    <b>
      if percent is some(number) { "{number}%" } else { "–" }
    </b>
    <div class="track"><div style.width="{percent else 0}%"></div></div>
  </div>
}
