// The ratings that a vote may give.

// This limit and `max_votes` keep every sum exact: ratings add up in an Int, and squares in an
// i128.
pub type Rating = Int where -1000 <= it <= 1000

// Every whole number from `worst` to `best` is a level. For half stars, count halves from 1 to 10.
pub data Scale { worst: Rating, best: Rating } where worst < best

pub fn Scale.has(self, rating: Int) -> Bool { @worst <= rating <= @best }

// The distance from the worst rating to the best.
pub fn Scale.span(self) -> Int { @best - @worst }
