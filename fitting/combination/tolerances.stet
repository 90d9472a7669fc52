// How small a number has to be for the search for a combination to take it for rounding. Rows and
// directions have a magnitude of about 1, and each tolerance is well above the one before it.

import math

// The search's own error. It stops at a direction by which no row loses more than this, and takes a
// part of that direction for 0 if it's no larger.
pub const search_tolerance = 1e-12

// Rows that overlap by less than this share of their terms count as tied, as 0.1 + 0.2 and 0.3 do.
// The search's answer is checked by this, so it leaves room for the search's own error.
pub const tie_tolerance = 1e-10

// A part of a direction, or of a column, that's this large a share of it isn't rounding error. It's
// only used to save searches, so it can afford to be far above the others.
pub const clear_share = 1e-4

// A direction that rests on a few rounded rows can miss the others by many times their rounding.
const rounding_growth = 1e6

// The largest loss that a search might be left with, if only rounding keeps it from an answer. This
// one depends on the data. It's `search_tolerance` for exact values, and is above even
// `clear_share` for values that are very far from 0.
pub fn most_blur(roundings: [F64]) -> F64 {
  search_tolerance + rounding_growth * math.sum(roundings)
}
