// The numbers past which something is too large to be real. Each tells what a record or a check
// gives from what only the range of a type gives. No read is called safe on their word.

// A loop's limit isn't this far off, though one that comes from the range of an int32 is.
pub const loop_limit = 1 << 30

// Nor is a bound that a check gives, though one that comes from the range of a length is.
pub const bound = 1 << 40

// A number that may be larger than this can overflow a sum. No length or 32-bit number is.
pub const number = 1 << 56

// No read is short by this much, unless it goes by a 64-bit number that wasn't checked.
pub const shortfall = 1 << 60
