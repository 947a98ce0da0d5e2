// The searches give up after this many steps, so that no bench can hold up the server.

// For one search for a way to fill some vases.
pub const one_search = 200_000

// For finding the finest vases at one stage, and again for keeping those close to hers. A small
// bench has no limit on either.
pub const refining = 10_000_000

// For all the searches for what a plan's short cards ask for.
pub const all_cards = 20_000_000
