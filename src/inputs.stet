// Parts of requests that several routes share.
import server/owned

// In a set, a loan or a performance. The largest court sets have about 500.
pub const max_figures = 1000

pub type Name = Text
  where not it.is_blank() and it.char_count() <= 200, "must have 1 to 200 characters"

// Reads a list's `after` and `limit` from the query string.
pub type Paging = owned.Wanted<100>
