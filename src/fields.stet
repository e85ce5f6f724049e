// Types that the requests of several routes have in common.
import server/owned

pub type Name = Text
  where not it.is_blank() and it.char_count() <= 200, "must have 1 to 200 characters"

// Reads a list's `after` and `limit` from the query string.
pub type Paging = owned.Wanted<100>
