// What the page keeps in the browser. The keys and the JSON are spelled out here, and not taken
// from the page, so that a change which would strand today's saves fails a test.
import json
import test_tabs { BrowserTab }
import ../rules/bench { Bench }
import ../rules/catalog { Model }
import ../rules/draft { Draft }
import ../rules/find { Find }
import ../rules/room { desk }
import ../rules/trophy { Collection, Trophy }

pub const fence_key = "hubcap-fence"

// A damaged fence is copied here before it's written over.
pub const unread_key = "hubcap-fence.unread"

pub fn bench_key(model: Model) -> Text { "hubcap-bench/{model.name}" }

// Three models' No. 1, as the fence saves them once they're restored.
pub const star_entry = `{"find":{"model":"desert_star"},"count":5,"turns":[0,0,0]}`
pub const daisy_entry = `{"find":{"model":"daisy"},"count":6,"turns":[0,0,0]}`
pub const jetstream_entry = `{"find":{"model":"jetstream"},"count":8,"turns":[0,0,0]}`

// No cap repeats 60 times, so this can't be read.
pub const unreadable_entry = star_entry.replace("5", "60")

pub fn fence_of(entries: [Text]) -> Text { `{"trophies":[` + entries.join(",") + "]}" }

pub fn earned(find: Find) -> Trophy { Trophy { find, count: find.story().count, turns: [0, 0, 0] } }

pub fn fence_with(trophies: [Trophy]) -> Text { json.encode(Collection { trophies }) }

pub fn bench_text(bench: Bench) -> Text { json.encode(Draft(bench, desk)) }

pub fn saved_fence(tab: BrowserTab) -> Collection {
  json.decode<Collection>(tab.stored(:local, fence_key) else `{}`)
}
