// Each model's unfinished bench, and which was last on show. Every bench has a key of its own, so
// neither damage nor another tab's save touches the rest.
import json
import storage
import ./rules/catalog { Model }
import ./rules/draft { Draft }

const prefix = "hubcap-bench/"
const on_show_key = "hubcap-bench/on-show"

type Contents = empty | unreadable | bench(Draft)

// `text` is what storage last held. If a save has failed, `contents` is newer than that.
data Entry { text: Text?, contents: Contents }

var entries = Map.of(Model.all, model => (model, read_entry(model)))

live other_tabs = storage.watch(prefix, on.outside_change: take_in())

fn key_of(model: Model) -> Text { prefix + model.name }

fn read_entry(model: Model) -> Entry {
  text = Storage.get(:local, key_of(model)) else return Entry { text: none, contents: :empty }
  if json.try_decode<Draft>(text) is some(draft) and draft.find.model == model {
    return Entry { text, contents: :bench(draft) }
  }

  Entry { text, contents: :unreadable }
}

fn take_in() {
  for model in Model.all {
    latest = read_entry(model)
    if latest.text != @entries[model].text { @entries[model] = latest }
  }
}

pub fn get(model: Model) -> Draft? {
  if @entries[model].contents is :bench(draft) { draft } else { none }
}

pub fn keep(take draft: Draft) {
  claim before write(key, _) {
    every other: Model { other == draft.find.model or key != key_of(other) }
  }

  model = draft.find.model
  write(key_of(model), json.encode(draft))
  remember(model, :bench(draft))
  mark_on_show(model)
}

// Takes a restored cap's bench off the shelf. It stays in storage until `erase`, so that a reload
// doesn't lose both the bench and a cap that couldn't be saved.
pub fn clear(model: Model) { remember(model, :empty) }

// Takes these models' cleared benches out of storage. Any that has had new work put in its place,
// by this tab or another, is left alone.
pub fn erase(models: [Model]) {
  take_in()
  for model in models.filter(it => @entries[it].contents == :empty) {
    write(key_of(model), none)
    remember(model, :empty)
  }
}

fn remember(model: Model, take contents: Contents) {
  @entries[model] = Entry { text: Storage.get(:local, key_of(model)), contents }
}

// This is none if what was last on show was a finished cap.
pub fn last_on_show() -> Model? { Model.from_name(try Storage.get(:local, on_show_key)) }

pub fn mark_on_show(model: Model?) {
  claim before write(key, _) {
    every other: Model { key != key_of(other) }
  }

  write(on_show_key, model?.name)
}

// If storage is full or refused, play goes on.
fn write(key: Str, text: Str?) {
  proved require key.starts_with(prefix)

  _ = Storage.set(:local, key, text)
}
