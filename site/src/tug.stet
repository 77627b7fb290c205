// A tug is a try at taking a soldered shard off the pin, by the pointer or by B. It does nothing to
// the bench, so it's remembered here for the advice to explain, until the player does something
// else.

pub var is_remembered = false

pub fn remember() { @is_remembered = true }

pub fn forget() { @is_remembered = false }
