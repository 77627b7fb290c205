// Each model's unfinished bench, and which was last on show. Every bench has a key of its own, so
// neither damage nor another tab's save touches the rest.
import json
import storage
import ./rules/catalog { Model }
import ./rules/draft { Draft }

const prefix = "hubcap-bench/"
const on_show_key = "hubcap-bench/on-show"

// `text` is what storage last held. If a save has failed, `draft` is newer than that. A bench
// that `is_finished` is in storage only until its cap is.
data Entry { text: Text?, draft: Draft?, is_finished: Bool = false }

var entries = Map.of(Model.all, model => (model, read_entry(model)))

live other_tabs = storage.watch(prefix, on.outside_change: take_in())

fn key_of(model: Model) -> Text { prefix + model.name }

fn read_entry(model: Model) -> Entry {
  text = Storage.get(:local, key_of(model)) else return Entry { text: none, draft: none }
  draft = json.try_decode<Draft>(text)
  Entry { text, draft: if draft?.find.model == model { draft } else { none } }
}

fn take_in() {
  for model in Model.all {
    latest = read_entry(model)
    if latest.text != @entries[model].text { @entries[model] = latest }
  }
}

pub fn get(model: Model) -> Draft? { @entries[model].draft }

pub fn keep(take draft: Draft) {
  claim before write(key, _) {
    every other: Model { other == draft.find.model or key != key_of(other) }
  }

  model = draft.find.model
  write(key_of(model), json.encode(draft))
  remember(model, draft)
  mark_on_show(model)
}

// Until its cap has been saved, a bench stays in storage, so that a reload doesn't lose both.
pub fn clear(model: Model, is_cap_saved: Bool) {
  remember(model, none)
  @entries[model].is_finished = true
  if not is_cap_saved { return }

  // Earlier caps were saved with this one, but another tab may have put new work in their place.
  take_in()
  for finished in Model.all.filter(it => @entries[it].is_finished) {
    write(key_of(finished), none)
    remember(finished, none)
  }

  mark_on_show(none)
}

fn remember(model: Model, take draft: Draft?) {
  @entries[model] = Entry { text: Storage.get(:local, key_of(model)), draft }
}

// This is none if what was last on show was a finished cap.
pub fn last_on_show() -> Model? { Model.from_name(try Storage.get(:local, on_show_key)) }

pub fn mark_on_show(model: Model?) {
  claim before write(key, _) {
    every other: Model { key != key_of(other) }
  }

  write(on_show_key, model?.name)
}

// If storage is full or refused, play goes on.
fn write(key: Str, text: Str?) {
  proved require key.starts_with(prefix)

  _ = Storage.set(:local, key, text)
}
