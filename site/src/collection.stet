// The restorations that this browser has saved, and their pictures for the fence.
import storage
import worker
import ./picture/polish { CapLayer, CapRaster }
import ./rules/catalog { Model }
import ./rules/restoration { Restoration, judge }
import ./rules/room { desk }
import ./rules/trophy { Collection, Trophy }

// `layer` is none if the trophy doesn't pass, as when its save has been edited.
data Portrait { trophy: Trophy, layer: CapLayer? }

live saved = storage.slot("hubcap-fence", Collection {})
var portraits = Map<Model, Portrait>()

live on_record = Model.all.filter_map(model => @saved.value.get(model))

// Judging takes a moment, so a saved trophy counts until it has been refused.
live standing = Collection { trophies: @on_record.filter(trophy => not is_refused(trophy)) }

pub live is_empty = @standing.trophies.is_empty()
pub live first_missing = @standing.first_missing()

live unpainted =
  @on_record.first_where(trophy => @portraits.get(trophy.find.model)?.trophy != trophy)

// Once the saved caps have been judged, a nail counts as taken just if a cap hangs on it.
tested claim if @unpainted is none {
  @first_missing == Model.all.first_where(model => picture_of(model) is none)
    and @is_empty == Model.all.all(model => picture_of(model) is none)
    and Model.all.all(model => trophy_of(model) == picture_of(model)?.trophy)
}

fn is_refused(trophy: Trophy) -> Bool {
  portrait = @portraits.get(trophy.find.model) else return false
  portrait.trophy == trophy and portrait.layer is none
}

pub fn trophy_of(model: Model) -> Trophy? { @standing.get(model) }

pub fn picture_of(model: Model) -> CapLayer? {
  if trophy_of(model) is none { none } else { @portraits.get(model)?.layer }
}

pub fn hang(passed: Restoration) { @saved.change(it => it.hang(passed.trophy)) }

task paint_portraits {
  loop {
    await until @unpainted is not none
    trophy = @unpainted else continue
    picture = await worker.run(() => paint(trophy)) else paint(trophy)
    @portraits[trophy.find.model] = Portrait { trophy, layer: picture.map(it => CapLayer(it)) }
  }
}

fn paint(trophy: Trophy) -> CapRaster? { CapRaster(try judge(trophy.laid_out(desk)), 1.0) }
