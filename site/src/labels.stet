// The collector's paper labels, which lie on the bench.
import icons { Icon }
import ./collection
import ./rules/grid { rim_radius }
import ./rules/point { Point }
import ./workshop

// The pixels that the certificate needs beside the cap. With fewer, it goes below.
const side_width = 180.0

pub view Tag() {
  live model = workshop.bench.find.model

  <div class="tag" class.tall={not workshop.room.is_wide}>
    <hgroup><h2>"{@model.year} {@model.title}"</h2><Serial/></hgroup>
    <p>"Three shards, found {@model.place}."</p>
    if collection.is_empty { <p><b>"Spin them back into a whole."</b></p> }
  </div>
}

pub view Certificate() {
  live corner = workshop.room.pixel_over(Point { x: rim_radius, y: rim_radius })
  live spare_width = workshop.room.pixel_over(workshop.room.high).x - @corner.x

  <section
    class="certificate"
    class.below={not workshop.room.is_wide or @spare_width < side_width}
    style.--cap-right="{@corner.x}px"
    style.--cap-bottom="{@corner.y}px"
    aria-label="Certificate"
  >
    <hgroup><h2>"Restored!"</h2><Serial/></hgroup>
    <p>"It repeats {workshop.bench.count} times. The gold seams mark your three shards."</p>
    if collection.first_missing is some(next) {
      <button class="next" autofocus on.click={workshop.open(next)}>
        "Next find"
        <Icon name={icons.arrow_right}/>
      </button>
    } else {
      <p><b>"The fence is full, and the collector thanks you kindly."</b></p>
    }
    <p class="caveat">"A restored dig takes this cap’s nail for good."</p>
    <button on.click={workshop.open_dig()}>
      <Icon name={icons.shovel}/>
      if workshop.has_dig { "Back to the dig" } else { "Dig up another like it" }
    </button>
  </section>
}

view Serial() {
  <p class="serial">"No. {workshop.bench.find.number()}"</p>
}
