// The pictures of the caps on the fence. Painting a cap means judging it, so this is also where a
// saved cap that doesn't pass is found out.
import ./collection { arrangement_of }
import ./picture/background
import ./picture/polish { CapLayer, CapRaster }
import ./rules/arrangement { Arrangement }
import ./rules/catalog { Model }
import ./rules/restoration { judge }
import ./rules/room { desk }

var painted = Map<Model, CapLayer>()

// The cap that was last replaced, which the fence shows until the new one lands.
pub var outgoing: CapLayer? = none

live unpainted = Model.all
  .filter_map(model => arrangement_of(model))
  .first_where(it => @painted.get(it.find.model)?.arrangement != it)

pub fn picture_of(model: Model) -> CapLayer? {
  if arrangement_of(model) is none { none } else { @painted.get(model) }
}

// Call this before a new cap takes the model's nail.
pub fn keep_outgoing(model: Model) { @outgoing = picture_of(model) else paint_at_once(model) }

task paint_hung_caps {
  loop {
    await until @unpainted is not none
    arrangement = @unpainted else continue
    match await background.run(() => paint(arrangement)) {
      some(picture) => @painted[arrangement.find.model] = CapLayer(picture)
      none => collection.refuse(arrangement)
    }
  }
}

// A saved bench may pass as the page opens, before the cap that it replaces has been painted.
fn paint_at_once(model: Model) -> CapLayer? { CapLayer(try paint(try arrangement_of(model))) }

fn paint(arrangement: Arrangement) -> CapRaster? {
  CapRaster(try judge(arrangement.laid_out(desk)), 1.0)
}

// Once the saved caps have been judged, a nail counts as taken just if a cap hangs on it.
tested claim if @unpainted is none {
  collection.first_missing == Model.all.first_where(model => picture_of(model) is none)
    and collection.is_empty == Model.all.all(model => picture_of(model) is none)
    and Model.all.all(model => arrangement_of(model) == picture_of(model)?.arrangement)
}
