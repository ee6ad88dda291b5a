// What the generated histories of lone groups and of families share.

import ratings { Scale }

pub const thumbs = Scale { worst: -1, best: 1 }

// A rating on that scale, and one that may be just off it.
pub type Level = Int where -1 <= it <= 1
pub type TriedLevel = Int where -1 <= it <= 2

// Each history has as few keys as it can, so that its steps often name the same vote.
pub data Vote<Group, Item, Rating> { group: Group, item: Item, rating: Rating }
