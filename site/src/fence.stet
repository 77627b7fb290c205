// The collector's fence, with a nail for each model.
import browser
import icons { Icon }
import ./darkroom
import ./fence_save
import ./motion
import ./picture/canvas { watched_canvas }
import ./picture/polish { CapLayer }
import ./picture/props
import ./portraits
import ./rules/catalog { Model }
import ./rules/grid { rim_radius }
import ./workshop

live hung_count = Model.all.count(model => hanging(model) is not none)

fn hanging(model: Model) -> CapLayer? {
  if motion.arriving == model { portraits.outgoing } else { portraits.picture_of(model) }
}

pub view Fence() {
  // On a narrow screen the fence scrolls.
  task reveal_nail {
    restart on workshop.opening.find

    await next_draw()
    Window.scroll_into_view("nail-{workshop.bench.find.model.name}")
  }

  <header>
    <div class="sign">
      <h1>"Hubcap " <span>"from a Shard"</span></h1>
      <p id="tally">"{@hung_count} of {Model.all.size} on the fence"</p>
    </div>
    <div class="nails" role="group" aria-label="The fence">
      for model in Model.all { <Nail model={model}/> }
    </div>
  </header>
  <DamageNotice/>
  <FlyingCap/>
}

// It has a row of its own, so it hides nothing. It stays after the next cap has mended the save.
view DamageNotice() {
  var is_up = fence_save.is_damaged

  task put_up {
    run while fence_save.is_damaged

    @is_up = true
  }

  if @is_up {
    <div class="notice">
      <p role="alert">"Some saved caps couldn’t be read."</p>
      <button class="plain" aria-label="Dismiss" on.click={@is_up = false}>
        <Icon name={icons.x}/>
      </button>
    </div>
  }
}

view Nail(model: Model) {
  live picture = hanging(model)

  <button
    id="nail-{model.name}"
    class="plain"
    aria-label="{model.title}, {if @picture is none { "in pieces" } else { "restored" }}"
    aria-current={model == workshop.bench.find.model}
    on.click={workshop.open(model)}
  >
    if @picture is some(layer) {
      // A new cap sways as it lands.
      <div class="hung" key={layer.arrangement}><Portrait layer={layer}/></div>
    } else {
      <div class="wanted">"{model.year}"</div>
    }
    <small>{model.title}</small>
  </button>
}

view FlyingCap() {
  if motion.flight is some(flight) and darkroom.cap_layer is some(layer) {
    <div
      class="flying"
      style.left="{flight.from.x}px"
      style.top="{flight.from.y}px"
      style.width="{flight.from.width}px"
      style.translate="{flight.to.x - flight.from.x}px {flight.to.y - flight.from.y}px"
      style.scale="{flight.to.width / flight.from.width}"
    >
      <Portrait layer={layer}/>
    </div>
  }
}

view Portrait(layer: CapLayer) {
  live canvas = watched_canvas()

  task repaint {
    restart on layer, @canvas.times_blank

    pen = @canvas.element?.get_context("2d") else return
    pen.reset()
    pen.translate(120, 120)
    pen.scale(120.0 / rim_radius, 120.0 / rim_radius)
    pen.image_smoothing_quality = :high
    layer.draw(pen)
    props.pin(pen)
  }

  <canvas width="240" height="240" aria-hidden="true" on.mount={@canvas.attach(element)}></canvas>
}
