// The fence as the browser's storage has it. It takes three slots on the one key, since no slot can
// do another's job, and no other file sees them.
import storage
import ./rules/trophy { Collection, salvage }

const key = "hubcap-fence"

// A slot whose save has failed stops following other tabs, so the one that writes is never read.
// Before it writes over a text that it can't read, it copies that to "hubcap-fence.unread".
live writer = storage.slot(key, Collection {})

// This reads the save whole, so it can tell when there's damage.
live strict_reader = storage.slot(key, Collection {})

// This reads an entry at a time, so it can tell what the damage has left.
live lenient_reader = storage.slot(key, Collection {}, from_text: read_leniently)

pub live is_damaged = @strict_reader.is_unreadable

// If the damage came while the page was open, the strict reader still has the fence from before it.
pub live contents = if @is_damaged {
  @lenient_reader.value.filled_from(@strict_reader.value)
} else {
  @strict_reader.value
}

fn read_leniently(text: Str) -> Collection? { salvage(text) }

// Brings `contents` up to date now, without waiting to hear of a change.
pub fn catch_up() {
  @strict_reader.read_again()
  @lenient_reader.read_again()
}

// Returns whether it was saved.
pub fn write(fence: Collection) -> Bool {
  @writer.set(fence)

  // The readers hear of the writer's save only later, and the new cap is wanted at once.
  catch_up()
  not @writer.has_failed
}
