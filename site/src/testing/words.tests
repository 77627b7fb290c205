// Sentences that several files of tests expect. They're spelled out here, and not taken from the
// page, so that rewording one fails a test.
pub const let_go = "That’s it. Let go!"
pub const whole = "Every copy agrees, and there isn’t a gap."
pub const held_by_solder = "Soldered shards can’t leave the pin. Unsolder them first."
pub const damage_notice = "Some saved caps couldn’t be read."
