// The figures that the claims promise to users. They're written out, and the code doesn't use them,
// so that a change to the code's own sizes breaks a proof and can't quietly promise less.

part of faultring

// How many of the latest events a history has, at least. Events that are far apart take six bytes
// each, and a full ring has room for this many of those.
pub const min_recent = 252

// A saved ring is accepted if it has logged no more events than this, which at a million a second
// takes 2,000 years. A count that's accepted is so far from overflowing that logging can go on.
pub const max_logged = 1 << 56
