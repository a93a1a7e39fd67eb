// These images were saved by the version before tallies, so they can't be made again.

// Fault 24 at 10, fault 7 at 20 and cleared 7 at 30.
pub const three_events: [u8] = embed "../old_images/three_events.bin"

// Fault 24 at 10, and then for each i from 1 to 921, note (i mod 200) at 10 + i.
pub const full: [u8] = embed "../old_images/full.bin"

// Fault 24 at 10, notes 1 and 2 in turn 100,000 times from 100, cleared 24, and 800 notes.
pub const cleared_cause: [u8] = embed "../old_images/cleared_cause.bin"

// Faults 1 to 17 at times 1 to 17, and then 800 notes from 100, or 2,000.
pub const seventeen_faults: [u8] = embed "../old_images/seventeen_faults.bin"
pub const seventeen_overwritten: [u8] = embed "../old_images/seventeen_overwritten.bin"
