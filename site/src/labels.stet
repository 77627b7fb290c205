// The collector's paper labels, which lie on the bench.
import icons { Icon }
import ./collection
import ./workshop

pub view Tag() {
  live model = workshop.bench.find.model

  <div class="tag" class.tall={not workshop.room.is_wide}>
    <h2>"{@model.year} {@model.title}"</h2>
    <p>"Three shards, found {@model.place}."</p>
    if collection.is_empty { <p><b>"Spin them back into a whole."</b></p> }
  </div>
}

pub view Certificate() {
  <section class="certificate" class.tall={not workshop.room.is_wide} aria-label="Certificate">
    <h2>"Restored!"</h2>
    <p>"It repeats {workshop.bench.count} times. The gold seams mark your three shards."</p>
    if collection.first_missing is some(next) {
      <button class="next" autofocus on.click={workshop.open(next)}>
        "Next find"
        <Icon name={icons.arrow_right}/>
      </button>
    } else {
      <p><b>"The fence is full, and the collector thanks you kindly."</b></p>
    }
    <button on.click={workshop.open_next_edition()}>
      <Icon name={icons.shovel}/>
      "Dig up another like it"
    </button>
  </section>
}
